import system { FakeLog, FakeStdout }

test "the demo takes both pools from issue to closing" {
  var stdout = FakeStdout.new()
  code = with Console = edit stdout, Log = FakeLog.new() { main() }
  expect code == 0
  expect stdout.out.utf8_lossy().lines() == [
    "2027-03-01 pool 2027-01 recognition   2666.66, to date 2666.66",
    "2027-03-01 pool 2027-02 recognition   5000.00, to date 5000.00",
    "2027-06-30 pool 2027-01 catch_up      1921.57, to date 4588.23",
    "2027-12-24 pool 2027-01 recognition   7647.06, to date 12235.29",
    "2027-12-24 pool 2027-02 reversal     -1190.48, to date 3809.52",
    "2027-12-24 pool 2027-02 recognition   4190.48, to date 8000.00",
    "2027-12-31 pool 2027-01 closed with a remainder of 5764.71",
    "  sold 100000.00, redeemed 80000.00, recognized 12235.29, owed to the state 2000.00",
    "2027-12-31 pool 2027-02 closed with a remainder of 0.00",
    "  sold 50000.00, redeemed 42000.00, recognized 8000.00, owed to the state 0.00",
  ]
}
