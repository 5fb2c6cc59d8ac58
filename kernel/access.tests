const field = Area { x: 2, y: 3, width: 4, height: 5 }

test "a wrapper's area may touch each edge, but not cross one" {
  permit = Permit { rights: :read_only, area: field }
  inside = each(field, Area { x: 5, y: 7, width: 1, height: 1 }, Area { ..field, width: 0 })
  expect permit.narrow(Permit { ..permit, area: inside }).area == inside

  outside = each(
    Area { ..field, x: 1 },
    Area { ..field, y: 2 },
    Area { ..field, width: 5 },
    Area { ..field, height: 6 },
    Area { ..field, x: u32.max_value(), width: u32.max_value() },
  )

  expect permit.narrow(Permit { ..permit, area: outside }) fails :out_of_bounds
}

test "a wrapper can't add a right" {
  expect Permit { rights: :read_only }.narrow(Permit { rights: :write_only }) fails :not_allowed
  expect Permit { rights: :write_only }.narrow(Permit { rights: :read_write }) fails :not_allowed
}
