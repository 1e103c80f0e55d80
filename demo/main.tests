import system { FakeLog, FakeStdout }

test "the demo describes cuprite" {
  var stdout = FakeStdout.new()
  code = with Console = edit stdout, Log = FakeLog.new() { main() }
  expect code == 0
  expect stdout.out.utf8_lossy().trim_end() == """
    Atoms [0, 1, 2, 3, 4, 5] form a framework, in 2 copies.
    Each copy repeats along [[1, 0, 1], [0, 1, 1], [0, 0, 2]].
    Atoms at 0 to 8 bonds from an oxygen: [1, 4, 4, 12, 12, 36, 24, 60, 42]
    The next cell's corner is in the other copy.
    The corner of [1, 1, 0] is 4 bonds away:
      atom 2 in cell [0, 0, 0]
      atom 1 in cell [0, 0, 0]
      atom 3 in cell [0, 0, 0]
      atom 0 in cell [1, 1, 0]
    A route to a corner billions of cells away:
      edges [1, 0, 2, 3], 4000000000 times
      edges [1, 0, 4, 5], 1000000000 times
      edges [7, 6, 0, 1], 1000000000 times
    A block of 4 x 4 x 4 cells has 384 atoms and 428 bonds.
      192 atoms are in the framework anchored at [0, 0, 0]
      192 atoms are in the framework anchored at [0, 0, 1]
    Taken out, the framework anchored at [0, 0, 1] has:
      atoms [0, 1, 2, 3, 4, 5], in 1 copy
      bonds with offsets [[0, 0, 0], [0, 0, 0], [0, 0, 0], [1, 1, -1], [0, 0, 0], [1, 0, 0], [0, 0, 0], [0, 1, 0]]
      its cell 0's corner in the crystal's [0, 0, 1]
      the crystal's corner of [1, 0, 0] in its cell [1, 0, -1]
    """
}
