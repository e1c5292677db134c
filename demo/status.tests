import system { FakeStdout }

test "the status has one finding, and still says what to drop" {
  var stdout = FakeStdout.new()
  with Console = edit stdout { expect main() == 0 }
  expect stdout.out.utf8_lossy() == """
    Candidates removed by each demand, out of 3:
      2  asker's condition: memory_gb >= 64
      and 3 more
    Partners gained by dropping one demand:
      1  candidate's condition: team == "speech"

    """
}
