// What ends a line of a script, and what only looks as if it did.
import server/scenarios { CommandResult, run_command }
import ../main { expect_mistake, with_tool }

test "a line that ends in a carriage return alone is refused" with scenarios {
  message = "a line must end with LF or CRLF"
  expect_mistake("# The harbor inquiry\roffices a b c\rregister a Map\rsettle\r", 1, message)
  expect_mistake(
    "offices a b c\nregister b Letter\nregister a Map\rsettle\nshow\n",
    3,
    message,
    printed: "> offices a b c\n> register b Letter\n  b     new -> red     b/1 Letter\n",
  )
}

test "a line that an editor would show as two is refused" with scenarios {
  message = "a line must end with LF or CRLF"
  expect_mistake(
    "offices hq\nregister hq Map\n# From the harbor\u{2028}register hq Knife\nshow\n",
    3,
    message,
    printed: """
      > offices hq
      > register hq Map
        hq     new -> red     hq/1 Map
        hq     red -> green   exhibit 1: hq/1 Map

      """,
  )
  expect_mistake(
    "offices hq\nregister hq Knife\u{85}settle\nshow\n",
    2,
    message,
    printed: "> offices hq\n",
  )
}

table Ending  | text: Str   | is_separator: Bool {
  lf          | "\n"        | false
  crlf        | "\r\n"      | false
  padded_crlf | "\r \t\r\n" | false
  cr          | "\r"        | false
  next_line   | "\u{85}"    | true
  line        | "\u{2028}"  | true
  paragraph   | "\u{2029}"  | true
}

test "line ends never change what a script means" (endings: [Ending; 5]) with scenarios {
  lines = ["offices a b", "# A comment", "register a Map", "settle", "show"]
  var input = ""
  for at, line in lines { input.add("{line}{endings[at].text}") }

  // It runs as it would with LF, and stops at the first line that runs into the next. A separator
  // is refused even after the last.
  stop = endings[..lines.size - 1].find_where(ending => ending == :cr or ending.is_separator)
    else endings.find_where(ending => ending.is_separator)
  with_tool(() => {
    stdout = run_command("", input: lines[..stop else lines.size].join("\n")).stdout
    result = run_command("", input: input)
    if stop is some(at) {
      stderr = "exhibits: line {at + 1}: a line must end with LF or CRLF\n"
      expect result == CommandResult { exit_code: 1, stdout, stderr }
    } else {
      expect result == CommandResult { stdout }
    }
  })
}
