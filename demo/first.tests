import system { FakeStdout }

const readme: Str = embed "../README.md"
const example: Str = embed "first.stet"

test "the README shows this example, and what it prints, whatever delays are drawn" {
  var stdout = FakeStdout.new()
  with Console = edit stdout { main() }

  // A user imports the package by the name that they added it under.
  shown = example.replace("import listening", "import net/listening")
  expect readme.contains("```stet\n{shown}```\nIt prints:\n```\n{stdout.out.utf8_lossy()}```\n")
}
