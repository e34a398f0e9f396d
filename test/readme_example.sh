#!/bin/sh
# Follows README.md's example as it's shown, and proves that program. An importer proves some of the
# package's claims again, and one that's proved here may not be proved there.
set -eu
. test/helpers.sh

# Prints one of README.md's blocks, given its language and its place among those, counted from 1.
block() {
  awk -v fence="\`\`\`$1" -v wanted="$2" '
    /^```/ { inside = ($0 == fence && ++seen == wanted); next }
    inside
  ' "$package/README.md"
}

cd "$scratch"
eval "$(block sh 1 | sed 's/ DIR / "$package" /')"
block stet 1 > src/main.stet
block sh 2 | sh -e > "$scratch/printed"
stet prove --thorough

# README.md only shows what the second run prints.
first_run='profile 0: 30s, low income, silver
Ann has profile 0 from 2026-01-01 on
Bo has profile 0 from 2026-01-01 on'
test "$(sed -n '/^profile /,$p' "$scratch/printed")" = "$first_run
$(block text 1)"
