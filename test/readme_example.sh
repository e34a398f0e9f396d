#!/bin/sh
# Adds the package to a new program, and proves and runs the README's example there. An importer
# proves some of the package's claims again, and one that's proved here may not be proved there.
set -eu
. test/helpers.sh

start_importer user
sed -n '/^```stet$/,/^```$/p' "$package/README.md" | grep -v '^```' > src/main.stet

prove_and_expect '0 from 2026-01-01
1 from 2026-03-01'
