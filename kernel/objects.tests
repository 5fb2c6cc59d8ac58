import ./core { Kernel, Memory, memory_of }
import ./pool { count_slots }
import ./tree { host }

test "a destroyed object's memory is reused once a step has reported it" {
  var kernel = Kernel.new(1, 1)
  for _ in 0..2 { kernel.close(host, kernel.create_timer(host, :stopped)) }
  expect memory_of(kernel).objects == 2

  expect kernel.step()?.kind == :timer
  _ = kernel.create_channel(host)
  expect memory_of(kernel).objects == 2
}

pub fn measure(objects: Objects, edit memory: Memory) { memory.objects = count_slots(objects.pool) }
