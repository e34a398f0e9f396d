#!/bin/sh
# Gives this package to programs that were released with its last two releases.
set -eu
. test/released/helpers.sh

# If this one fails, the code that saves or reads a Dimension has changed, and every program that
# has been released would stop building.
start_released fd05ecd
expect_ann_gold "$old_save"

start_released 0bc5517
follow 'Taking a new release of this package'
expect_ann_gold "$old_save"
