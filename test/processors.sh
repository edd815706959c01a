#!/bin/sh
# Runs large.stet's comparisons with single steps at each vector width that this machine has, and on
# several numbers of cores. The ordinary tests use one core and no vectors.
set -eu

builds=$(mktemp -d)
trap 'rm -rf "$builds"' EXIT

stet build test/large.stet -o "$builds/widest"
for cores in 1 2 3 8; do
  echo "The widest vectors, with STET_CORES=$cores"
  STET_CORES=$cores "$builds/widest" > /dev/null
done

if [ "$(uname -m)" = x86_64 ]; then
  echo "No AVX-512"
  stet build test/large.stet --no-avx512 -o "$builds/narrower"
  "$builds/narrower" > /dev/null
fi

echo "No vectors"
stet build test/large.stet --dev -o "$builds/scalar"
"$builds/scalar" > /dev/null

if command -v node > /dev/null; then
  echo "Wasm, whose vectors have 16 bytes"
  stet run test/large.stet --release --wasm > /dev/null
else
  echo "Wasm was left out, since it needs node"
fi
