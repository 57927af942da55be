// Which names an office may have.
import server/scenarios { CommandResult, run_command }
import ../main { expect_mistake, with_tool }
import ../model

test "a comment after the offices is refused" with scenarios {
  message = "an office's name can't begin with #"
  expect_mistake("offices a b c # three offices\nsplit a b\nregister a Map\nsettle\n", 1, message)
  expect_mistake("# The harbor inquiry\n\noffices hq #4 hq\nshow\n", 3, message)
}

test "# may be inside a name, and anywhere in a title" with scenarios {
  input = "offices room#4 hq\r\n# a comment\r\nregister room#4 #7 Knife # in a bag\r\nsettle\r\n"
  with_tool(() => {
    expect run_command("", input: input) == CommandResult {
      stdout: """
        > offices room#4 hq
        > register room#4 #7 Knife # in a bag
          room#4     new -> red     room#4/1 #7 Knife # in a bag
        > settle
          hq         new -> red     room#4/1 #7 Knife # in a bag
          room#4     red -> green   exhibit 1: room#4/1 #7 Knife # in a bag
          hq         red -> green   exhibit 1: room#4/1 #7 Knife # in a bag

        """,
    }
  })
}

test "two names that would print alike are refused" with scenarios {
  input = "offices a\u{1} a\u{2} c\nregister a\u{1} Map\nsettle\n"
  expect_mistake(input, 1, "an office's name can't have a control character")
}

// Whether a title with this text is printed as it is.
fn is_kept_in_title(text: Str) -> Bool {
  run_command("", input: "offices hq\nregister hq {text}").stdout.contains(text)
}

fn run_with_name(name: Str) -> CommandResult { run_command("", input: "offices {name}\nshow") }

fn refusal(message: Str) -> CommandResult {
  CommandResult { exit_code: 1, stderr: "exhibits: line 1: {message}\n" }
}

const separators = ['\u{85}', '\u{2028}', '\u{2029}']

test "a line separator is refused in a name and in a title" with scenarios {
  name = "a{each(separators)}z"
  with_tool(() => {
    expect not is_kept_in_title(name)
    expect run_with_name(name) == refusal("a line must end with LF or CRLF")
  })
}

test "a blank character is refused in a name, and kept in a title" with scenarios {
  blank = Char.of(u32(each(model.blank_codes()))) else panic("each code is a character's")
  name = "a{blank}z"
  with_tool(() => {
    expect is_kept_in_title(name)
    expect run_with_name(name) == refusal("an office's name can't have a blank character")
  })
}

test "any other character is refused in a name just if it would be printed as something else" (
  drawn: Char,
) with scenarios {
  c = each(drawn, '\u{b}', '\u{7f}', '\u{202e}', '\u{fffd}')
  name = "a{c}z"
  if separators.has(c) or model.blank_codes().has(Int(c)) { return }  // The tests above try these.
  if name.words().count() > 1 { return }  // White space makes two names.

  with_tool(() => {
    stdout = "> offices {name}\n> show\n  majority: {name}\n  {name}: no entries\n"
    expect run_with_name(name)
      == if is_kept_in_title(name) {
        CommandResult { stdout }
      } else {
        refusal("an office's name can't have a control character")
      }
  })
}

test "a name with a blank character is refused" with scenarios {
  message = "an office's name can't have a blank character"
  expect_mistake(
    "offices hq north south \u{a0}\nsplit hq north\nregister hq Map\nsettle\n",
    1,
    message,
  )
  expect_mistake("offices a a\u{200b}\nshow\n", 1, message)
  expect_mistake(
    "\u{feff}offices hq c#\n# The\u{a0}harbor\nregister hq Room\u{a0}4\nopen hq\u{200b} at hq\nshow\n",
    4,
    message,
    printed: """
      > offices hq c#
      > register hq Room\u{a0}4
        hq     new -> red     hq/1 Room\u{a0}4

      """,
  )
}

test "a name can't control the terminal" with scenarios {
  with_tool(() => {
    input = each("offices a\u{1b}[2J\nshow\nsplit b\u{1b}[2J", "offices a\nshow\nsplit b\u{1b}[2J")
    result = run_command("", input: input)
    expect result.exit_code == 1 and not (result.stdout + result.stderr).contains("\u{1b}")
  })
}
