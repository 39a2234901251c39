import system { FakeLog, FakeStdout }

test "the demo prints what README.md shows" {
  var stdout = FakeStdout.new()
  code = with Console = edit stdout, Log = FakeLog.new() { main() }
  expect code == 0
  expect stdout.out.utf8_lossy() == """
    straight                  PKG-0042-ZQ7X
    tilted 25 degrees         PKG-0042-ZQ7X
    tilted, creased, smudged  1Z999AA101234
    tilted, corner covered    PKG-0042-ZQ7X
    left half torn off        incomplete ???????........
    right half torn off       incomplete .......????????
    old label left on         conflict
    no label                  no barcode
    scratched                 incomplete ...?...........
      its reading             PKG?0042-ZQ7X6D
      its weakest count       14
      among 10,000 labels     matched PKG-0042-ZQ7X
    dusty                     incomplete ..?.........??.
      at a speck width of 5   PKG-0042-ZQ7X

    """
}
