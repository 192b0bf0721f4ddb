#!/bin/sh
set -e

# Builds the package for JavaScript, and calls it from there.
stet build steady.stet --lib js -o tmp/js
node test/host.mjs
