#!/bin/sh
# Releases the package as Wasm, in both of the ways that README.md gives a web game.
set -e

. test/game/new.sh

sed 's|^import drawsort|import city/drawsort|' "$package/test/host/engine.stet" > src/engine.stet
stet release src/engine.stet --lib wasm -o dist
cat > host.mjs <<'END'
import { Frame } from "./dist/index.js";

const frame = new Frame();
for (let i = 0; i < 100_000; i++) frame.add("solid", i % 200, i % 100, 0, i);
console.log(frame.sortAndBatch(), frame.idAt(1), frame.idAt(99_999), frame.batchCount());
END
test "$(node host.mjs)" = "2 200 99999 200"

cd "$work"
stet new page web > /dev/null
cd page
stet add "$package" city/drawsort
rm site/src/app.tests
cat > site/src/frame.stet <<'END'
import city/drawsort { DrawCall, Key, Sorter }

export fn count_passes(layers: [u8]) -> Int {
  var sorter = Sorter()
  var calls = layers.map(layer => DrawCall { key: Key(layer, 0) catch _ { never }, id: 0 })
  sorter.sort(edit calls)
}
END
cat > site/src/app.stet <<'END'
import site
import ./frame

const config = site.Config { wasm: ["site/src/frame"] }

var layer: u8 = 0

view Page() {
  <button on.click={@layer = 1}>{frame.count_passes([@layer, 0])}</button>
}
END
report=$(stet release 2>&1) || { echo "$report"; exit 1; }
echo "$report" | grep 'frame.stet is built as Wasm'
