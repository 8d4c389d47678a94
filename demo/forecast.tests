import system { FakeStdout }

const readme: [u8] = embed "../README.md"
const source: [u8] = embed "forecast.stet"

test "README.md shows this program, and just what it prints" {
  program = source.cut_bytes("import cloudstep").1 else panic("it has no such import")
  expect readme.contains(concat(["```stet\nimport weather/cloudstep", program, "```\n"]))

  var stdout = FakeStdout()
  with Console = edit stdout { expect main() == 0 }
  expect readme.contains(concat(["```text\n", stdout.out, "```\n"]))
}
