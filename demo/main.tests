import system { FakeLog, FakeStdout }

// The digits are from mpmath.
test "the double-doubles stay on the trail, and the last angle is reported" {
  var stdout = FakeStdout.new()
  code = with Console = edit stdout, Log = FakeLog.new() { main() }
  expect code == 0
  text = stdout.out.utf8_lossy()
  expect text.contains("double-double  0.097917028774421541986")
  expect text.contains("formula        0.09791702877442154198")
  expect text.contains("double-double  0.368810812672229")
  expect text.contains("too large to reduce accurately")
}
