import system { FakeLog, FakeStdout }

test "the report has calendar months, May is unknown, and accruals come last" {
  var stdout = FakeStdout.new()
  code = with Console = edit stdout, Log = FakeLog.new() { main() }
  expect code == 0
  expect stdout.out.utf8_lossy() == """
    Earlier  $102.00
    2027-01  $160.07, 1.6 C, Fixed, 31 of 31 days
               $84.00 from the bill of 2027-01-14
               $76.07 from the bill of 2027-02-14
    2027-02  $125.30, 0.8 C, Fixed, 14 of 28 days
               $125.30 from the bill of 2027-02-14
    2027-03  $51.60, 9.4 C, Saver, 17 of 31 days
               $51.60 from the bill of 2027-04-14
    2027-04  $42.50, 9.4 C, Saver, 14 of 30 days
               $42.50 from the bill of 2027-04-14
    2027-05  unknown
    Later    $0.00
    Accruals
    2027-02  $62.65 estimated, $187.95 in all
               $62.65 for 2027-02-15 to 2027-02-28
                 based on $201.37 for 2027-01-15 to 2027-02-14, with a weight of 45
    2027-03  $62.65 estimated, $114.25 in all
               $62.65 for 2027-03-01 to 2027-03-14
                 based on $201.37 for 2027-01-15 to 2027-02-14, with a weight of 45
    2027-04  $48.57 estimated, $91.07 in all
               $48.57 for 2027-04-15 to 2027-04-30
                 based on $94.10 for 2027-03-15 to 2027-04-14, with a weight of 31
    2027-05  $45.53 estimated, unknown in all
               $45.53 for 2027-05-01 to 2027-05-15
                 based on $94.10 for 2027-03-15 to 2027-04-14, with a weight of 31

    """
}
