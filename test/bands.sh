#!/bin/sh
# A script in Stet isn't optimized, so its times aren't those that a caller would see.
set -e
mkdir -p tmp
stet build bench/bands.stet -o tmp/bands
tmp/bands
