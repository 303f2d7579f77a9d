#!/bin/sh
# Tests have a 64 MiB stack. A host's thread, JavaScript and Wasm have far less, so this tries deep
# trees there.
set -e
stet build --lib c test/deep/deep.stet -o tmp/deep
cc -iquote tmp/deep test/deep/host.c tmp/deep/deep_rt.c tmp/deep/libdeep.a -pthread -o tmp/deep_host
tmp/deep_host

for target in --wasm --js; do
  stet test test/deep/deep.stet $target
  stet test tests/depth.tests $target
done
