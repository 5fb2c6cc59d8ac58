#!/bin/sh
# A mod can only make a Task's calls, in its turn or in a job, however it's declared. This writes
# mods that try other things, and expects the compiler to refuse each of them for the right reason.
set -eu
mkdir -p tmp
folder=$(mktemp -d tmp/confinement.XXXXXX)
trap 'rm -rf "$folder"' EXIT

# Checks a game whose mod takes a task of type $1, and has the body $2. It's run in a $3.
pack_type='any Task'
check() {
  case $3 in
    turn) trait=Mods member=take_turn call='run_frame(edit pack)' ;;
    job) trait=Job member=run call='run_as(kernel.load("mod"), edit pack)' ;;
  esac

  cat > "$folder/main.stet" <<STET
import revocable { Handle, Job, Kernel, Mods, Next, Refusal, Task, host }

type Context = Kernel

fn run_mod(edit task: $1, handle: Handle) -> Next {
  var own = Kernel.new(1, 1)
  _ = (handle, own.create_channel(host))
  $2
  :finished
}

type Pack { handle: Handle }

Pack is $trait {
  fn $member(edit self, edit task: $pack_type) -> Next fails Refusal { run_mod(edit task, @handle) }
}

fn main() {
  var kernel = Kernel.new(1, 1)
  var pack = Pack { handle: kernel.create_channel(host) }
  _ = kernel.$call
}
STET
  stet check "$folder/main.stet" > "$folder/report" 2>&1
}

stop() {
  echo "$1"
  cat "$folder/report"
  exit 1
}

allowed() {
  for way in turn job; do check "$1" "$2" $way || stop "a $way should compile with $1: $2"; done
}

refused() {
  for way in turn job; do
    if check "$1" "$2" $way; then stop "in a $way, a mod with $1 got away with: $2"; fi
    grep -q "main.stet:[0-9:]* error: $3:" "$folder/report" || stop "should be refused as $3: $2"
  done
}

allowed 'any Task' '_ = task.duplicate(handle)'

# A mod that asks for more than a Task gets no turn, whatever it would do with it.
refused revocable.Core '' unknown-name
for type in Kernel Context; do refused "$type" '' edit-exact; done
for trait in Copy Equal Plain Shown; do refused "any Task + $trait" '' unmet-trait; done

# It can't move the game's state into a kernel of its own, where it would be the host.
refused Kernel 'swap(edit task, edit own); _ = own.unload(own.load("rival"))' edit-exact

# No kernel lends its state, not even the mod's own.
refused 'any Task' '_ = own.task(host).create_channel()' not-public
refused 'any Task' '_ = own.core.create_channel()' private-field

# It can't take the kernel away, or keep a copy in which its handles still work.
refused 'any Task' 'swap(edit task, edit own)' types-differ
refused 'any Task' '_ = [take task]' move-borrowed
refused 'any Task' 'var kept = copy task; _ = kept.create_channel()' unmet-trait
refused 'any Task + Copy' 'var kept = copy task; _ = kept.create_channel()' unmet-trait

# It can't pose as another mod, or make the host's calls or the kernel's own.
refused 'any Task' 'task.caller = host' unknown-member
refused 'any Task' '_ = task.unload(host)' unknown-member
refused 'any Task' '_ = task.create(:region)' unknown-member

# It can't lift its quota, or see what another mod uses.
allowed 'any Task' '_ = (task.usage(), task.quota())'
refused 'any Task' 'task.set_quota(task.id(), revocable.Quota {})' unknown-member
refused 'any Task' '_ = task.usage(host)' arg-count

# It can't look inside the kernel or a handle, or forge a handle.
refused 'any Task' 'Console.print("{task}")' not-printable
refused 'any Task' '_ = handle.key' private-field
refused 'any Task' '_ = Handle { ..handle }' private-field

# Nor can a pack of mods that supplies its own `take_turn` or `run` ask for more there.
pack_type=Kernel
refused Kernel '' type-mismatch
