import system { FakeLog, FakeStdout }

test "the report has calendar months, and May is unknown" {
  var stdout = FakeStdout.new()
  code = with Console = edit stdout, Log = FakeLog.new() { main() }
  expect code == 0
  expect stdout.out.utf8_lossy() == """
    Earlier  $102.00
    2027-01  $160.07, 1.6 C, Fixed, 31 of 31 days
               $84.00 from the bill of 2027-01-14
               $76.07 from the bill of 2027-02-14
    2027-02  $125.30, 0.8 C, Fixed, 14 of 28 days
               $125.30 from the bill of 2027-02-14
    2027-03  $51.60, 9.4 C, Saver, 17 of 31 days
               $51.60 from the bill of 2027-04-14
    2027-04  $42.50, 9.4 C, Saver, 14 of 30 days
               $42.50 from the bill of 2027-04-14
    2027-05  unknown
    Later    $0.00

    """
}
