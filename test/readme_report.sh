#!/bin/sh
# Tests the `report` example, just as README.md has it.
set -eu
mkdir -p tmp
folder=$(mktemp -d tmp/readme_report.XXXXXX)
trap 'rm -rf "$folder"' EXIT

{
  printf 'import revocable { Handle, Task }\n\n'
  sed -n '/^fn report(/,/^}/p' README.md
} > "$folder/report.stet"

cat > "$folder/report.tests" <<'STET'
import revocable { Job, Kernel, ModId, Quota, Refusal, host }
import /tests/helpers { finish_cleanup }
import /tests/scene { Scene, ann }

type Reporting { outbox: Handle, size: Size }

Reporting is Job {
  fn run(edit self, edit task: any Task) -> Bool fails Refusal {
    report(edit task, @outbox, List.filled(@size, u8(7)))
  }
}

// Ann has made a channel for each helper and lent it to him. Her limit on mail is 1,000.
data Helper { mod: ModId, outbox: Handle, inbox: Handle }
unique type Team { kernel: Kernel, helpers: List<Helper> }

fn Team.new(helper_count: Size) -> Team {
  var scene = Scene.new(1)
  helpers = List.filled_by(helper_count, _ => {
    (mod, outbox) = (scene.load(), scene.kernel.create_channel(ann))
    Helper { mod, outbox, inbox: scene.pass(outbox, ann, mod) }
  })

  scene.kernel.set_quota(ann, Quota { mail: 1000 })
  Team { kernel: take scene.kernel, helpers }
}

fn Team.report_to(edit self, helper: Int, size: Size = 36) -> Bool {
  var job = Reporting { outbox: @helpers[helper].outbox, size }
  @kernel.run_as(ann, edit job)
}

fn Team.is_cut_off(self, helper: Int) -> Bool {
  not @kernel.table(@helpers[helper].mod).has(@helpers[helper].inbox)
}

test "only the helper that hasn't read its reports is cut off" {
  var team = Team.new(2)
  (bo, cy) = (0, 1)
  for _ in 0..10 { expect team.report_to(cy) }
  expect not team.report_to(bo) and not team.is_cut_off(bo)
  expect not team.report_to(cy) and team.is_cut_off(cy)

  _ = finish_cleanup(edit team.kernel)
  expect team.kernel.usage(ann).mail == 0
  expect team.report_to(bo) and not team.report_to(cy)
}

// In a `reply`, the helper puts a handle of his own in the channel.
type Action = report(u8) | read_one | reply | clean_up
type Index = Int where 0 <= it < 3

test "a helper is cut off just when there's no room and something's unread" (
  events: List<(Index, Action)>,
) {
  var team = Team.new(3), unread = [0; 3], is_cut_off = [false; 3]
  for (at, action) in events {
    Helper { mod, inbox, .. } = team.helpers[at]
    match action {
      :report(size) => {
        had = team.kernel.usage(ann)
        cost = 4 * Int(size) + 64
        is_sent = had.mail + cost <= 1000 and not is_cut_off[at]
        expect team.report_to(at, 4 * Int(size)) == is_sent
        expect team.kernel.usage(ann).handles == had.handles
        if is_sent {
          expect team.kernel.usage(ann).mail == had.mail + cost
          unread[at] += 1
        } else if unread[at] > 0 {
          is_cut_off[at] = true
        }
      }
      :read_one => if not is_cut_off[at] {
        expect (team.kernel.receive(mod, inbox) is none) == (unread[at] == 0)
        unread[at] = max(unread[at] - 1, 0)
      }
      :reply => if not is_cut_off[at] {
        team.kernel.send(mod, inbox, "", [team.kernel.create_timer(mod, :stopped)])
        unread[at] += 1
      }
      :clean_up => _ = finish_cleanup(edit team.kernel)
    }

    for helper in 0..3 { expect team.is_cut_off(helper) == is_cut_off[helper] }
  }
}
STET

stet test "$folder/report.stet"
