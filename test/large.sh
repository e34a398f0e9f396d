#!/bin/sh
# Runs bench/large.stet in a real build. A script that's written in Stet would get a development
# build, where each `IdMap.add` takes longer than the last, so a million profiles are too slow.
set -eu

mkdir -p tmp
stet build bench/large.stet -o tmp/large
tmp/large
