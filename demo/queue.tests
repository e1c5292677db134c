import system { FakeStdout }

test "the waiting job gets in after a release" {
  var stdout = FakeStdout.new()
  with Console = edit stdout { expect main() == 0 }
  expect stdout.out.utf8_lossy() == """
    training is placed on oak
    indexing is waiting
    backup is placed on oak
    Candidates removed by each demand, out of 1:
      1  asker's use, no room: memory_gb
    Dropping any one demand would gain no partner.
    indexing is placed on oak
    backup is already on oak
    oak has 32 GB left

    """
}
