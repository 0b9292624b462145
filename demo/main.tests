import system { FakeLog, FakeStdout }

test "every sticker is drawn or logged" with Console = FakeStdout.new(), Log = FakeLog.new() {
  _ = main()
  expect Log.lines == [
    "left out Banner: it's larger than a bin can be",
    "left out Poster: no bin has room for it, and no more bins are allowed",
    "swapped out Bumper",
  ]

  ordered = morning_orders().size + afternoon_orders().size + evening_orders().size
  expect Console.out.utf8_lossy().count("<text") == ordered - 2
  expect Console.out.utf8_lossy().count("Parade") == 1
}
