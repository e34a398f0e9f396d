#!/bin/sh
# Adds the package to a new program, and proves and runs the README's example there. An importer
# proves some of the package's claims again, and one that's proved here may not be proved there.
set -eu

package=$PWD
scratch=$(mktemp -d)
trap 'rm -rf "$scratch"' EXIT

stet new "$scratch/user" tool empty
cd "$scratch/user"
rm src/*
sed -n '/^```stet$/,/^```$/p' "$package/README.md" | grep -v '^```' > src/main.stet
stet add "$package" warehouse/profiles
stet prove --thorough

expected='0 from 2026-01-01
1 from 2026-03-01'
test "$(stet run src/main.stet)" = "$expected"
