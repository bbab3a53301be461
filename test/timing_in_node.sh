#!/bin/sh
# Runs test/timing.stet as Wasm and as JavaScript.
set -eu

if ! command -v node > /dev/null; then
  echo "node isn't installed" > "$SKIP_FILE"
  exit 0
fi

out=$(mktemp -d)
trap 'rm -rf "$out"' EXIT

stet build test/timing.stet --target wasm32-wasip1 -o "$out/timing.wasm"
node --no-warnings -e '
  const wasi = new (require("node:wasi").WASI)({ version: "preview1", args: ["timing"] })
  const module = new WebAssembly.Module(require("node:fs").readFileSync(process.argv[1]))
  process.exitCode = wasi.start(new WebAssembly.Instance(module, wasi.getImportObject()))
' "$out/timing.wasm"

# JavaScript isn't promised a hundredth of a second, but a call that walked a cycle would miss a
# tenth too.
stet build test/timing.stet --js "$out"
node "$out/timing.js" 100
