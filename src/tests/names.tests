// Which names an office may have.
import server/scenarios { CommandResult, run_command }
import ../main { expect_mistake, with_tool }
import ../model

test "a comment after the offices is refused" with scenarios {
  message = "an office's name can't begin with #"
  expect_mistake("offices a b c # three offices\nsplit a b\nregister a Map\nsettle\n", 1, message)
  expect_mistake("# The harbor inquiry\n\noffices hq #4 hq\nshow\n", 3, message)
}

test "# may be inside a name, and anywhere in a title" with scenarios {
  input = "offices room#4 hq\r\n# a comment\r\nregister room#4 #7 Knife # in a bag\r\nsettle\r\n"
  with_tool(() => {
    expect run_command("", input: input) == CommandResult {
      stdout: """
        > offices room#4 hq
        > register room#4 #7 Knife # in a bag
          room#4     new -> red     room#4/1 #7 Knife # in a bag
        > settle
          hq         new -> red     room#4/1 #7 Knife # in a bag
          room#4     red -> green   exhibit 1: room#4/1 #7 Knife # in a bag
          hq         red -> green   exhibit 1: room#4/1 #7 Knife # in a bag

        """,
    }
  })
}

test "two names that would print alike are refused" with scenarios {
  input = "offices a\u{1} a\u{2} c\nregister a\u{1} Map\nsettle\n"
  expect_mistake(input, 1, "an office's name can't have a control character")
}

test "a name is refused just if it would be printed as something else, or as a blank" (drawn: Char)
    with scenarios {
  c = each(drawn, '\u{b}', '\u{7f}', '\u{85}', '\u{a0}', '\u{200b}', '\u{202e}', '\u{fffd}')
  name = "a{c}z"
  if name.words().count() > 1 { return }  // White space makes two names.

  with_tool(() => {
    is_kept = run_command("", input: "offices hq\nregister hq {name}").stdout.contains(name)
    result = run_command("", input: "offices {name}\nshow")
    if c is '\u{85}' | '\u{2028}' | '\u{2029}' {
      stderr = "exhibits: line 1: a line must end with LF or CRLF\n"
      expect not is_kept and result == CommandResult { exit_code: 1, stderr }
    } else if model.blank_codes().has(Int(c)) {
      stderr = "exhibits: line 1: an office's name can't have a blank character\n"
      expect is_kept and result == CommandResult { exit_code: 1, stderr }
    } else if is_kept {
      stdout = "> offices {name}\n> show\n  majority: {name}\n  {name}: no entries\n"
      expect result == CommandResult { stdout }
    } else {
      stderr = "exhibits: line 1: an office's name can't have a control character\n"
      expect result == CommandResult { exit_code: 1, stderr }
    }
  })
}

test "a name with a blank character is refused" with scenarios {
  message = "an office's name can't have a blank character"
  expect_mistake(
    "offices hq north south \u{a0}\nsplit hq north\nregister hq Map\nsettle\n",
    1,
    message,
  )
  expect_mistake("offices a a\u{200b}\nshow\n", 1, message)
  expect_mistake(
    "\u{feff}offices hq c#\n# The\u{a0}harbor\nregister hq Room\u{a0}4\nopen hq\u{200b} at hq\nshow\n",
    4,
    message,
    printed: """
      > offices hq c#
      > register hq Room\u{a0}4
        hq     new -> red     hq/1 Room\u{a0}4

      """,
  )
}

test "a name can't control the terminal" with scenarios {
  with_tool(() => {
    input = each("offices a\u{1b}[2J\nshow\nsplit b\u{1b}[2J", "offices a\nshow\nsplit b\u{1b}[2J")
    result = run_command("", input: input)
    expect result.exit_code == 1 and not (result.stdout + result.stderr).contains("\u{1b}")
  })
}
