import system { FakeLog, FakeStdout }

const expected = """
  Harbour: best 1, worst 3
  Rovers: best 1, worst 3
  United: best 2, worst 3
  Town: best 4, worst 4
  """

test "the first example prints what README.md shows" {
  var stdout = FakeStdout.new()
  code = with Console = edit stdout, Log = FakeLog.new() { main() }
  expect code == 0
  expect stdout.out.utf8_lossy() == "{expected}\n"
}
