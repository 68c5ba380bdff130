import system { FakeLog, FakeStdout }

test "the demo shows each plan and its effects" {
  var stdout = FakeStdout.new()
  code = with Console = edit stdout, Log = FakeLog.new() { main() }
  expect code == 0
  expect stdout.out.utf8_lossy().trim_end() == """
    Set the mode carelessly, by reading the word and writing it back
      bus     read 0x10 -> 0x80a8
      bus     write 0x10 <- 0x80a9
      effect  mode changed from 0 to 1
      effect  overcurrent cleared (bits 0x01)

    Set the mode by a plan, with the fault raised again
      plan    read 0x10
      plan    write 0x10 <- 0x8002, keeping bits 0xf4
      bus     read 0x10 -> 0x80a9
      bus     write 0x10 <- 0x80a2
      effect  mode changed from 1 to 2

    Clear that fault on purpose
      plan    write 0x10 <- 0x8008, keeping bits 0xf7
      bus     write 0x10 <- 0x80aa
      effect  overcurrent cleared (bits 0x01)

    Set the fan
      refused derating isn't remembered, and reading it would clear overheated

    Collect the flag, and then set the fan
      plan    read 0x12
      plan    write 0x12 <- 0xc8, keeping bits 0x7f00
      bus     read 0x12 -> 0x9400
      effect  overheated cleared (bits 0x01)
      bus     write 0x12 <- 0x14c8
      effect  fan changed from 0 to 200
      values  [1]

    Set the speed
      refused ramp isn't remembered, and can't be read back

    Set the speed and the ramp together
      plan    write 0x14 <- 0x35dc
      bus     write 0x14 <- 0x35dc
      effect  speed changed from 0 to 1500
      effect  ramp changed from 0 to 3

    Start the drive
      plan    write 0x14 <- 0x8000, keeping bits 0x7fff
      bus     write 0x14 <- 0xb5dc
      effect  start fired (code 1)
    """
}
