#!/bin/sh
# Starts the built server on an earlier release's data, and fails if a line, a time or credit is lost.
exec python3 "$(dirname "$0")/old_data.py" "$PROGRAM"
