import revocable { Area, Destroyed, Kernel }

pub const farm = Area { x: 2, y: 1, width: 4, height: 3 }

pub fn small_kernel() -> Kernel { Kernel.new(8, 6) }

pub fn finish_cleanup(edit kernel: Kernel) -> List<Destroyed> {
  var notices = List<Destroyed>()
  _ = kernel.clean_up(100_000, destroyed => notices.push(destroyed))
  expect kernel.is_idle()
  notices
}
