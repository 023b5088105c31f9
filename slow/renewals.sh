#!/bin/sh
# test/renewals.sh, with a tree for each of the 300 customers. Run it in an empty folder, with the
# built program's path in PROGRAM.
TREE_COUNT=300 exec "$(dirname "$0")/../test/renewals.sh"
