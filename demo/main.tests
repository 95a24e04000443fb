import system { FakeLog, FakeStdout }

test "the twins are told why they were passed over" {
  var stdout = FakeStdout.new()
  code = with Console = edit stdout, Log = FakeLog.new() { main() }
  expect code == 0
  expect stdout.out.utf8_lossy() == """
    The draw
      Winners: Eve, Finn, Bo, Hana, Ivo
      Waiting: Ann, Cy with Dee, Gus
    Eve and Finn withdraw, and Ann and Gus are promoted
      Winners: Bo, Hana, Ivo, Ann, Gus
      Waiting: Cy with Dee
    The published record passes its audit

    Cy was ranked 7, in a party with Dee.
    It held ticket 0 of the 2 left, and the number 484030076 picked ticket 0.
    At the draw, for places reserved for local: not eligible.
    At the draw, for open places: none were left.
    After withdrawal 1, for open places: needed 2, with only 1 left.
    It's number 1 in the waiting order.

    """
}
