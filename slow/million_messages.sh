#!/bin/sh
# Settles a campaign of a million messages, which takes some 25 minutes. It needs what
# test/harness.py does.
set -e
MESSAGES=1000000 REFERENCE_SIZE=1 exec "$(dirname "$0")/../test/largest_files.py"
