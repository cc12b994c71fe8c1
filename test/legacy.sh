#!/bin/sh
# Runs the Python module's own tests.
set -e
python3 -B "$(dirname "$0")/../legacy/test_scriptlen.py"
