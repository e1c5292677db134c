import system { FakeStdout }

test "the job gets the two machines that it was promised" {
  var stdout = FakeStdout.new()
  with Console = edit stdout { main() }
  expect stdout.out.utf8_lossy() == """
    Candidates removed by each demand, out of 5:
      3  candidate's mark, not tolerated: preemptible
      2  asker's condition: memory_gb >= its own memory_gb
      1  candidate's condition: team is one of ["speech", "search"]
    Partners gained by dropping one demand:
      2  candidate's mark, not tolerated: preemptible
      1  asker's condition: memory_gb >= its own memory_gb
      1  candidate's condition: team is one of ["speech", "search"]

    After dropping candidate's mark, not tolerated: preemptible
    fir scores 5
    ash scores 2

    """
}
