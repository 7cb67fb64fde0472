#!/bin/sh
# Runs check/plain_answers.stet. As a script of its own it wouldn't be optimized, and so would be 20
# times slower, and wouldn't use the processor's vector instructions.
set -eu

stet build "$(dirname "$0")/../check/plain_answers.stet" -o "$PWD/plain_answers" > log 2>&1 || {
  cat log
  exit 1
}

./plain_answers
