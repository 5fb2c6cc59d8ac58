// Later messages reuse the memory of one that's received or discarded.
import /tests/helpers { finish_cleanup }
import ./core { Kernel, Memory, memory_of }
import ./pool { count_slots }
import ./tree { host }

test "a received message's memory is reused" {
  var kernel = Kernel.new(1, 1), first: Memory? = none
  line = kernel.create_channel(host)
  body = List.filled(4096, u8(7))
  for round in 0..100_000 {
    kernel.send(host, line, body, [])
    expect kernel.receive(host, line)?.body == body
    if round == 0 { first = memory_of(kernel) }
    expect memory_of(kernel) == first
  }
}

test "a discarded message's memory is reused" {
  var kernel = Kernel.new(1, 1), first: Memory? = none, destroyed = 0
  body = List.filled(4096, u8(7))
  for round in 0..100_000 {
    line = kernel.create_channel(host)
    kernel.send(host, line, body, [])
    kernel.close(host, line)
    destroyed += finish_cleanup(edit kernel).count(notice => notice.kind == :channel)
    if round == 0 { first = memory_of(kernel) }
    expect memory_of(kernel) == first
  }

  expect destroyed == 100_000
}

type Action = send(u8, u8) | receive | close | revoke | step
data Traffic { line: Bool, action: Action }

// Loads a mod that acts on its two channels, and then unloads it, which leaves no messages.
fn Kernel.carry(edit self, traffic: [Traffic]) {
  mod = @load("mod")
  var lines = [@create_channel(mod), @create_channel(mod)]
  for Traffic { line, action } in traffic {
    (used, other) = (lines[Int(line)], lines[Int(not line)])
    match action {
      :send(size, handles) =>
        @send(mod, used, List.filled(size, u8(7)), List.filled(handles % 3, other))
      :receive => _ = @receive(mod, used)
      :close => @close(mod, used)
      :revoke => _ = @revoke(mod, used)
      :step => _ = @step()
    }

    if action is :close | :revoke { lines[Int(line)] = @create_channel(mod) }
  }

  _ = @unload(mod)
  _ = finish_cleanup(edit self)
}

test "however messages end, the same traffic again takes no more memory" (traffic: List<Traffic>) {
  var kernel = Kernel.new(1, 1)
  kernel.carry(traffic)
  first = memory_of(kernel)

  // One round's leak could hide in the room that its busiest moment left.
  for _ in 0..10 { kernel.carry(traffic) }
  expect memory_of(kernel) == first
}

pub fn measure(mail: Mail, edit memory: Memory) {
  memory.mail_pieces = count_slots(mail.queued)
  bodies.measure(mail.bodies, edit memory)
}
