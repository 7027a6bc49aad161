import system { FakeLog, FakeStdout }

test "queries that run at the same time reveal the page by its rules" {
  var stdout = FakeStdout.new()
  code = with Console = edit stdout, Log = FakeLog.new() { main() }
  expect code == 0
  expect stdout.out.utf8_lossy().trim_end() == """
    --- message 0
    Copper kettle
      (loading price)
      (loading stock)
      Reviews
        (loading top review)
    --- message 1
    Copper kettle
      $48
      3 in stock
      Reviews
        (loading top review)
    --- message 2
    Copper kettle
      $48
      3 in stock
      Reviews
        Ann: Boils fast.
          (loading replies)
        Bo: It whistles.
        Cy: Heavy.
        That's all.
    --- message 3
    Copper kettle
      $48
      3 in stock
      Reviews
        Ann: Boils fast.
          Shop: Thank you!
        Bo: It whistles.
        Cy: Heavy.
        That's all.
    """
}
