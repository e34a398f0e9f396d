#!/bin/sh
# Runs bench/'s programs in real builds. A script that's written in Stet would get a development
# build, where each `IdMap.add` takes longer than the last, so a million profiles are too slow.
set -eu

mkdir -p tmp
stet build bench/large.stet -o tmp/large
tmp/large

stet build bench/corrections.stet -o tmp/corrections
timeout 120 tmp/corrections

stet build bench/clearing.stet -o tmp/clearing
timeout 120 tmp/clearing

stet build bench/mending.stet -o tmp/mending
timeout 120 tmp/mending
