#!/bin/sh
# Scripts in Stet aren't optimized, so the checks on time need a build of their own.
set -e
mkdir -p tmp
stet build timed/growing.stet -o tmp/growing
tmp/growing
