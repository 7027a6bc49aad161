import system { FakeLog, FakeStdout }

test "queries that run at the same time reveal the page by its rules" {
  var stdout = FakeStdout.new()
  code = with Console = edit stdout, Log = FakeLog.new() { main() }
  expect code == 0
  expect stdout.out.utf8_lossy().trim_end() == """
    --- message 0
    Copper kettle
      (loading price)
      (loading stock)
      (loading delivery)
      Reviews
        (loading top review)
      (loading similar kettles)
    --- no longer wanted: date
    --- message 1
    Copper kettle
      (loading price)
      (loading stock)
      Sorry, we can't quote for delivery.
      Reviews
        (loading top review)
      (loading similar kettles)
    --- message 2
    Copper kettle
      $48
      3 in stock
      Sorry, we can't quote for delivery.
      Reviews
        (loading top review)
      (loading similar kettles)
    --- message 3
    Copper kettle
      $48
      3 in stock
      Sorry, we can't quote for delivery.
      Reviews
        Ann: Boils fast.
          (loading replies)
        Bo: It whistles.
        Cy: Heavy.
        That's all.
      (loading similar kettles)
    --- message 4
    Copper kettle
      $48
      3 in stock
      Sorry, we can't quote for delivery.
      Reviews
        Ann: Boils fast.
          Shop: Thank you!
        Bo: It whistles.
        Cy: Heavy.
        That's all.
      (loading similar kettles)
    --- no longer wanted: similar kettles
    --- message 5
    Copper kettle
      $48
      3 in stock
      Sorry, we can't quote for delivery.
      Reviews
        Ann: Boils fast.
          Shop: Thank you!
        Bo: It whistles.
        Cy: Heavy.
        That's all.
      (not available)
    """
}
