#!/bin/sh
# Runs the built server with a large consortium, and fails if a call is refused or a total is wrong.
exec python3 "$(dirname "$0")/large.py" "$PROGRAM"
