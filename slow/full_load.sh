#!/bin/sh
# Fills the broker to its limit. Set PROGRAM to the built program, and PORT to a free port.
set -e
"$(dirname "$0")/../test/load.py" 10000
