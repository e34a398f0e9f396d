#!/bin/sh
# Gives this package to released programs whose own saved types call it.
set -eu
. test/released/callers.sh

# 024b1a6 edited `load`, so this one needs README.md's step. Then it reads both of its old saves.
start_caller loads fd05ecd
expect_stop saved:same
follow 'If your saved types call this package' 1
expect_read "$older_save" "$loaded_save"
expect_read "$loaded_save" "$loaded_save"

# From before profiles could be cleared, it needs the word for a Dimension too, in the same command.
dimension_same=from_deps/warehouse_profiles/profiles.Dimension:same
start_caller loads 0bc5517
expect_stop "$dimension_same" saved:same
stet accept src/main.stet "$dimension_same" saved:same
expect_read "$older_save" "$loaded_save"
expect_read "$loaded_save" "$loaded_save"

# 024b1a6 edited a KeyChange's `covers` too. Stet takes a minute to stop this build, so that's left
# to slow/upgrading.sh. The step would fail if its word weren't needed.
start_caller covers f905e27
follow 'If your saved types call this package' 2
expect_read "$corrected_save" "$corrected_save"

# A program that was recorded after the edit needs no step.
start_caller loads 024b1a6
expect_read "$older_save" "$loaded_save"
expect_read "$loaded_save" "$loaded_save"

# Nor does one that leaves the load until after the save is read. If this fails, `Dimension.new` or
# `Row` may have changed, which would break rule 13 in NOTES.md.
start_caller carries fd05ecd
expect_read "$older_save" "$carried_save"
expect_read "$carried_save" "$carried_save"

# Nor does one whose calls no release has edited.
start_caller reads f905e27
expect_read "$current_save" "$current_save"
