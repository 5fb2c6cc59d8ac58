// Tests that messages' memory is reused, which no public call shows.
import ./channels { Footprint, footprint_of }

fn Kernel.footprint(self) -> Footprint { footprint_of(@core.mail) }

// Cleans up until the kernel is idle, and returns how many channels were reported destroyed.
fn Kernel.reclaim_channels(edit self) -> Int {
  var count = 0
  while not @is_idle() {
    if @step()?.kind == :channel { count += 1 }
  }

  count
}

test "a received message's memory is reused" {
  var kernel = Kernel.new(1, 1), first: Footprint? = none
  line = kernel.create_channel(host)
  body = List.filled(4096, u8(7))
  for round in 0..100_000 {
    kernel.send(host, line, body, [])
    expect kernel.receive(host, line)?.body == body
    if round == 0 { first = kernel.footprint() }
    expect kernel.footprint() == first
  }
}

test "a discarded message's memory is reused" {
  var kernel = Kernel.new(1, 1), first: Footprint? = none, destroyed = 0
  body = List.filled(4096, u8(7))
  for round in 0..100_000 {
    line = kernel.create_channel(host)
    kernel.send(host, line, body, [])
    kernel.close(host, line)
    destroyed += kernel.reclaim_channels()
    if round == 0 { first = kernel.footprint() }
    expect kernel.footprint() == first
  }

  expect destroyed == 100_000
}

type Action = send(u8, u8) | receive | close | revoke | step
data Traffic { line: Bool, action: Action }

// Loads a mod that acts on its two channels, and then unloads it, which leaves no messages.
fn Kernel.carry(edit self, traffic: [Traffic]) {
  mod = @load("mod")
  var lines = [@create_channel(mod), @create_channel(mod)]
  for Traffic { line, action } in traffic {
    (used, other) = (lines[Int(line)], lines[Int(not line)])
    match action {
      :send(size, handles) =>
        @send(mod, used, List.filled(size, u8(7)), List.filled(handles % 3, other))
      :receive => _ = @receive(mod, used)
      :close => @close(mod, used)
      :revoke => _ = @revoke(mod, used)
      :step => _ = @step()
    }

    if action is :close | :revoke { lines[Int(line)] = @create_channel(mod) }
  }

  _ = @unload(mod)
  _ = @reclaim_channels()
}

test "however messages end, the same traffic again takes no more memory" (traffic: List<Traffic>) {
  var kernel = Kernel.new(1, 1)
  kernel.carry(traffic)
  first = kernel.footprint()

  // One round's leak could hide in the room that its busiest moment left.
  for _ in 0..10 { kernel.carry(traffic) }
  expect kernel.footprint() == first
}
