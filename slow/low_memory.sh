#!/bin/sh
# Runs a larger broker short of memory. Set PROGRAM to the built program, and PORT to a free port.
set -e
"$(dirname "$0")/../test/limits.py" 128
