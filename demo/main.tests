import system { FakeLog, FakeStdout }

test "the supervisor beats each of its candidates, and does better still with bands" {
  var stdout = FakeStdout.new()
  code = with Console = edit stdout, Log = FakeLog.new() { main() }
  expect code == 0
  expect stdout.out.utf8_lossy().trim() == """
    29 s: candidate 2 replaces candidate 0 (outperformed)
    1789 s: candidate 0 replaces candidate 2 (outperformed)
    3600 s: candidate 2 replaces candidate 0 (outperformed)
    Mean error with the supervisor: 0.60 degrees
    With candidate 0 alone: 1.36
    With candidate 1 alone: 0.73
    With candidate 2 alone: 2.24

    With bands of flow, and no reset:
    29 s: candidate 2 replaces candidate 0 (outperformed)
    1787 s: candidate 0 replaces candidate 2 (outperformed)
    3135 s: candidate 2 replaces candidate 0 (outperformed)
    Mean error with bands: 0.42 degrees
    """
}

test "without bands, it needs the operator's reset" {
  mean_error = with Console = FakeStdout.new() { run(candidates, cautious, usual) }
  expect mean_error.to_fixed(2) == "0.93"
}
