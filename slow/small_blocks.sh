#!/bin/sh
# Times small blocks on jobs of 4 GB and 1 GB. Run it in an empty folder, with $PROGRAM set.
set -eu
script="$(dirname "$0")/../test/small_blocks.py"
"$script" 4000 1048593 4096
"$script" 1000 1000001 512
