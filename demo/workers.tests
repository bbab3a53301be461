import system { FakeLog, FakeStdout }

const readme: [u8] = embed "../README.md"
const source: [u8] = embed "workers.stet"

test "README.md shows this program, as a user would import the package" {
  code = try source.cut('\n').1
  shown = code.utf8_lossy().replace("import wrappoly", "import local/wrappoly")
  expect readme.contains("```stet\n{shown}```")
}

test "README.md shows what this program prints" {
  var stdout = FakeStdout.new()
  with Console = edit stdout, Log = FakeLog.new() { main() }
  expect readme.contains("```text\n{stdout.out.utf8_lossy()}```")
}
