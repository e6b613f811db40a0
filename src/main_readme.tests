// The examples in README.md run as they're shown.
import server/scenarios { CommandResult, run_command, write_file }
import ./command { list_for, with_tool }

const readme: Str = embed "../README.md"

// The indented blocks, without their indent.
fn blocks() -> List<Text> {
  readme.lines()
    .split_where(line => not line.is_empty() and not line.starts_with("    "))
    .map(lines => "{lines.map(line => line.trim_prefix("    ")).join("\n").trim()}\n")
    .filter(block => not block.is_blank())
}

test "each design in README.md makes a window, with no warning or flag" with scenarios {
  designs = blocks().filter(block => block.starts_with("radius"))
  expect designs.size > 0
  with_tool(() => {
    for design in designs { expect list_for(design).ends_with("Nothing is flagged.\n") }
  })
}

test "each command in README.md prints the list that follows it" with scenarios {
  shown = blocks()
  star = shown.first_where(block => block.starts_with("radius")) else panic("it has a design")
  expect shown.any(block => block.starts_with("tmp/main "))
  with_tool(() => {
    write_file("tmp/star.glass", star)
    for at, block in shown {
      arguments = block.strip_prefix("tmp/main ") else continue
      expect run_command(arguments.trim()) == CommandResult { exit_code: 0, stdout: shown[at + 1] }
    }
  })
}
