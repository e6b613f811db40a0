// Runs the real main on a simulated machine, for main.tests and the other main_ tests.
import server/scenarios { read_file, run_command }
import ./main as program

// The machine starts with this design, in a file called star.
pub const star = """
  radius 100 repeat 5 mirrored background ivory
  polygon gold 0,0 80@0 30@36  // Half of one point.
  """

// The cut list for a window that's all one piece.
pub const plain_disk_list = """
  1 piece from 1 template, with 0 added lines.

  template  quantity  reversed  glass
         1         1         0  ivory

  Nothing is flagged.

  """

pub fn with_tool(scene: fn()) {
  scenarios.run(program.main, autostart: false, files: [("star", star)], scene)
}

// Saves a design's picture as a.svg, and returns the cut list. It expects just these warnings.
pub fn list_for(design: Str, options: Str = "", warnings: Str = "") -> Text {
  result = run_command("- -o a.svg {options}", input: design)
  expect result.exit_code == 0 and result.stderr == warnings
  result.stdout
}

// The same as `list_for`, with patterns. They change nothing else, and all their pages are saved.
pub fn list_with_patterns(design: Str, options: Str = "") -> Text {
  plain = run_command("- {options}", input: design)
  list = list_for(design, "--patterns a.html {options}")
  expect read_file("a.svg") == plain.stdout and list.starts_with("{plain.stderr}\nPatterns on ")
  pages = (read_file("a.html") else "").count("<svg ")
  expect list.contains("Patterns on {pages} ")
  list
}

// Expects a command to fail with this code and write nothing, and returns its message.
pub fn refusal(exit_code: u8, command: Str, input: Str = "") -> Text {
  result = run_command(command, input: input)
  expect result.exit_code == exit_code and result.stdout == ""
  expect read_file("a.svg") is none and read_file("a.html") is none and read_file("star") == star
  result.stderr
}
