#!/bin/sh
# Runs check/plain_answers.stet. As a script of its own it wouldn't be optimized, and so would be 20
# times slower, and wouldn't use the processor's vector instructions.
set -eu
. "$(dirname "$0")/helpers.sh"

build check/plain_answers.stet
./plain_answers
