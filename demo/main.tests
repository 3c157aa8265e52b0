import system { FakeLog, FakeStdout }

test "the camera is bumped by the burn, and then outranks the radio in the flyby" {
  var stdout = FakeStdout.new()
  code = with Console = edit stdout, Log = FakeLog.new() { main() }
  expect code == 0
  expect stdout.out.utf8_lossy() == """
    First draft
        1500  trim burn
        2100  downlink
      bumped  camera on: lost tick 1500 to trim burn
      bumped  camera off: hangs off camera on, which was bumped
    With the camera moved into the flyby
        1500  trim burn
        2100  camera on
        2101  downlink
        2190  camera off
    Refused: tick 900 is before the upload horizon, tick 1000
    Refused: the command would hang off itself

    """
}
