#!/bin/sh
# Runs check/planted.stet, which would be too slow if it weren't optimized.
set -eu
. "$(dirname "$0")/helpers.sh"

build check/planted.stet
./planted
