import system { FakeLog, FakeStdout }

test "the sofa is crowded out, and the others follow the preference" {
  var stdout = FakeStdout.new()
  code = with Console = edit stdout, Log = FakeLog.new() { main() }
  expect code == 0
  expect stdout.out.utf8_lossy().lines() == [
    "As early as possible:",
    "  piano: Mon",
    "  fridge: Tue",
    "  sofa: no room, as Mon to Wed is taken by piano, fridge",
    "  desk: Thu",
    "  lamp: Thu",
    "As late as possible:",
    "  piano: Tue",
    "  fridge: Mon",
    "  sofa: no room, as Mon to Wed is taken by piano, fridge",
    "  desk: Fri",
    "  lamp: Fri",
  ]
}
