#!/bin/sh
# Runs a larger broker short of memory. Set PROGRAM to the built program, and PORT to a free port.
set -e
for script in giving_way long_rulings places; do
  "$(dirname "$0")/../test/$script.py" 128
done
