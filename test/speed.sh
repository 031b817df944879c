#!/bin/sh
# Times short mistakes in an optimized build. It runs in the package's folder.
set -eu

mkdir -p tmp
stet build speed/main.stet -o tmp/speed
tmp/speed
