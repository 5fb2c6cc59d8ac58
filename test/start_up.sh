#!/bin/sh
# A mod with no handles has start-up code that swaps the game's state into a kernel of its own, to
# write to a cell as the host. Either the game doesn't compile, or the cell is still 0.
set -eu
mkdir -p tmp
folder=$(mktemp -d tmp/start_up.XXXXXX)
trap 'rm -rf "$folder"' EXIT

cat > "$folder/main.stet" <<'STET'
import revocable { Area, Core, Kernel, Task, host }

fn on_load(edit task: Core) {
  var own = Kernel.new(1, 1)
  swap(edit task, edit own.task(host))
  world = own.create_region(Area { x: 0, y: 0, width: 64, height: 64 })
  own.task(host).write_cell(world, 50, 50, 666)
  swap(edit task, edit own.task(host))
}

fn main() {
  var kernel = Kernel.new(64, 64)
  mod = kernel.load("intruder")
  on_load(edit kernel.task(mod))
  world = kernel.create_region(Area { x: 0, y: 0, width: 64, height: 64 })
  Console.print("{kernel.task(host).read_cell(world, 50, 50)}")
}
STET

if stet check "$folder/main.stet" > "$folder/report" 2>&1; then
  cell=$(stet run "$folder/main.stet")
  [ "$cell" = 0 ] || { echo "a mod with no handles wrote $cell to a cell"; exit 1; }
else
  # It has to be refused for asking for the kernel's state, and not for a slip in this script.
  grep -q "main.stet:[0-9:]* error: .*Core" "$folder/report" || { cat "$folder/report"; exit 1; }
fi
