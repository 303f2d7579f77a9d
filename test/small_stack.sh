#!/bin/sh
# Tests have a 64 MiB stack. JavaScript and Wasm have far less, so this tries deep trees there.
set -e
stet test tests/depth.tests --only 'on a small stack' --wasm
stet test tests/depth.tests --only 'on a small stack' --js
