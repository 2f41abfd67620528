import system { FakeStdout }

const readme: [u8] = embed "../README.md"
const source: [u8] = embed "start.stet"

test "README.md shows this program, as a user would import the package" {
  program = source.cut_bytes("\n\n").1 else panic("a comment comes first")
  expect readme.contains(program.replace("import apiece", "import team/apiece"))
}

test "the older release gets its record back" {
  var stdout = FakeStdout.new()
  with Console = edit stdout { expect main() == 0 }
  expect stdout.out == "green\n".bytes
}
