#!/bin/sh
# This builds the check, since `stet run` doesn't optimize, and its times aren't a caller's.
set -e
mkdir -p tmp
stet build checks/large/bands.stet -o tmp/bands
tmp/bands
