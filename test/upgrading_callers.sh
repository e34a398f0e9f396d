#!/bin/sh
# Gives this package to released programs whose own saved types call it.
set -eu
. test/released/callers.sh

# 024b1a6 edited `load`, so this one needs README.md's step. Then it reads both of its old saves.
start_caller loads fd05ecd
expect_stop saved:same
follow 'If your saved types call this package' 1
expect_read "$older_save" "$loaded_save"
expect_read "$loaded_save" "$loaded_save"

# It edited a KeyChange's `covers` too. Stet takes a minute to stop this build, so that's left to
# slow/upgrading.sh. The step would fail if its word weren't needed.
start_caller covers f905e27
follow 'If your saved types call this package' 2
expect_read "$corrected_save" "$corrected_save"

# A program that was recorded after the edit needs no step.
start_caller loads 024b1a6
expect_read "$older_save" "$loaded_save"
expect_read "$loaded_save" "$loaded_save"
