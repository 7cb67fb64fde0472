#!/bin/sh
# Runs check/planted.stet, which would be too slow if it weren't optimized.
set -eu

stet build "$(dirname "$0")/../check/planted.stet" -o "$PWD/planted" > log 2>&1 || {
  cat log
  exit 1
}

./planted
