#!/bin/sh
set -e
# The largest machine allowed, with 100 locks on each of 100 points. It can take over a minute.
# Run it from an empty folder, with the program's path in PROGRAM and a free port in PORT.
"$(dirname "$0")/../test/run.py" 100
