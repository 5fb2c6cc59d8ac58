// What a handle allows, and why a call can be refused.

pub type Refusal =
  | not_held
  | wrong_kind
  | not_allowed
  | out_of_bounds
  | zero_period
  | not_loaded
  | over_quota(Resource)

// The three things that a quota limits.
pub type Resource = handles | objects | mail

Refusal is Shown {
  fn text(self) -> Text {
    match self {
      :not_held => "the handle was closed or revoked, or is another mod's"
      :wrong_kind => "the handle is for another kind of object"
      :not_allowed => "the caller doesn't have the right to do that"
      :out_of_bounds => "that's outside the region"
      :zero_period => "a timer can't repeat every 0 frames"
      :not_loaded => "the mod isn't loaded"
      :over_quota(resource) => "that would put the mod over its quota for {resource.name}"
    }
  }
}

pub table Rights | can_read: Bool | can_write: Bool {
  read_only      | true           | false
  write_only     | false          | true
  read_write     | true           | true
}

// A rectangle of cells, in the world's coordinates.
pub data Area { x: u32, y: u32, width: u32, height: u32 }

pub fn Area.has(self, x: Int, y: Int) -> Bool {
  claim result == (@x <= x and x - @x < @width and @y <= y and y - @y < @height)

  @x <= x < @right() and @y <= y < @bottom()
}

pub fn Area.contains(self, inner: Area) -> Bool {
  @x <= inner.x and inner.right() <= @right() and @y <= inner.y and inner.bottom() <= @bottom()
}

fn Area.right(self) -> Int { Int(@x) + @width }
fn Area.bottom(self) -> Int { Int(@y) + @height }

// Only a region's handles have any cells in their area.
pub data Permit { rights: Rights, area: Area = Area { x: 0, y: 0, width: 0, height: 0 } }

// Returns the permit for a wrapper, unless that asks for more than this one has.
pub fn Permit.narrow(self, wanted: Permit) -> Permit fails Refusal {
  claim if succeeds { result == wanted }
  claim if wanted == self or (@rights == :read_write and @area.contains(wanted.area)) { succeeds }

  // A wrapper never allows something that the handle inside it doesn't.
  claim if succeeds and result.rights.can_read { @rights.can_read }
  claim if succeeds and result.rights.can_write { @rights.can_write }
  claim if succeeds {
    every x: Int {
      every y: Int {
        if result.area.has(x, y) { @area.has(x, y) }
      }
    }
  }

  if @rights != :read_write and wanted.rights != @rights { fail :not_allowed }
  if not @area.contains(wanted.area) { fail :out_of_bounds }
  wanted
}
