import system { FakeLog, FakeStdout }

test "the sprinkler stops watering the farm's beds, and goes on watering the garden" {
  var stdout = FakeStdout.new()
  code = with Console = edit stdout, Log = FakeLog.new() { main() }
  expect code == 0
  expect stdout.out.utf8_lossy() == """
    frame 1: 111100000111
    frame 2: 222200000222
      sprinkler has a plot: created (host), granted (sprinkler)
      sprinkler has a plot: created (host), granted (farm), sent (sprinkler)
      the curator unloads the farm
    frame 3: 222200000333
      a region is destroyed
    frame 4: 222200000444

    """
}
