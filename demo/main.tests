import system { FakeStdout }

test "one robot breaks off to charge, and the other grips twice" {
  var stdout = FakeStdout.new()
  with Console = edit stdout { main() }
  story = stdout.out.utf8_lossy()
  expect story.starts_with("Each robot keeps 4 bytes.\n")
  expect story.contains("tick 2: robot 0 cancels drive_to_shelf\ntick 2: robot 0 starts dock\n")
  expect story.count("robot 1 starts grip") == 2
  expect story.count("starts wait_for_order") == 2
}
