#!/bin/sh
# Runs test/largest.py, and has it move a service at which all 2,000 players have a call. Making
# those calls takes over a minute, so the gate moves just 300. Run it from the project's top.
set -e
stet build
DATA=$(mktemp -d)
trap 'rm -rf "$DATA"' EXIT
CALL_EVERYONE=1 DATA=$DATA PORT=${PORT:-8097} PROGRAM=tmp/main python3 test/largest.py
