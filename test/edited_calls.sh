#!/bin/sh
# Checks that no public call has been edited in a way that stops a program which has recorded it.
#
# If the build fails, undo the edit. Or else have README.md name the release and its calls, try its
# step in test/upgrading_callers.sh, and record this program again with the new code.
set -eu
. test/released/callers.sh

start_caller everything 024b1a6
stet build

# A new method has to be added to the program, and so to its record.
for method in $(sed -n 's/^pub fn \(Dimension\.[a-z_]*\).*/\1/p' "$package"/*.stet); do
  grep -q "^copy .*[[:space:]]$method\$" saved/*.saved || { echo "$method isn't called"; exit 1; }
done
