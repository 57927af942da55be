// These tests run the real main on a simulated machine.
import random
import server/scenarios { CommandResult, run_command }
import ./model

fn with_tool(scene: fn()) {
  scenarios.run(main, autostart: false, files: [("script", "offices hq\r\nshow")], scene)
}

// A transcript repeats each command after "> ", so it holds its own script.
fn expect_transcript(transcript: Str) {
  input = transcript.lines().filter_map(line => line.strip_prefix("> ")).join("\n")
  with_tool(() => {
    expect run_command("", input: input) == CommandResult { stdout: "{transcript}\n" }
  })
}

test "a new majority places a yellow entry before an older red one" with scenarios {
  expect_transcript("""
    > offices a b c
    > split a
      minority: a | majority: b c
    > register a Older
      a     new -> red     a/1 Older
    > settle
    > register b Newer
      b     new -> red     b/1 Newer
    > split c
      minority: a | minority: b | minority: c
      b     red -> yellow  b/1 Newer
    > join a b
      majority: a b | minority: c
    > settle
      a     new -> yellow  b/1 Newer
      b     new -> red     a/1 Older
      a  yellow -> green   exhibit 1: b/1 Newer
      a     red -> green   exhibit 2: a/1 Older
      b  yellow -> green   exhibit 1: b/1 Newer
      b     red -> green   exhibit 2: a/1 Older
    """)
}

test "an entry that's green out of reach keeps its number in the next majority" with scenarios {
  expect_transcript("""
    > offices a b c
    > register a Map
      a     new -> red     a/1 Map
    > register b Log
      b     new -> red     b/1 Log
    > step b c
      b     new -> red     a/1 Map
      c     new -> red     a/1 Map
    > step a
      a     new -> red     b/1 Log
      a     red -> green   exhibit 1: a/1 Map
    > split a
      minority: a | majority: b c
      b     red -> yellow  a/1 Map
      c     red -> yellow  a/1 Map
      a     red -> yellow  b/1 Log
    > settle
      c     new -> red     b/1 Log
      b  yellow -> green   exhibit 1: a/1 Map
      b     red -> green   exhibit 2: b/1 Log
      c  yellow -> green   exhibit 1: a/1 Map
      c     red -> green   exhibit 2: b/1 Log
    """)
}

test "half of the offices learn an exhibit from each other, but number nothing" with scenarios {
  expect_transcript("""
    > offices a b c d
    > split d
      majority: a b c | minority: d
    > register a Map
      a     new -> red     a/1 Map
    > settle
      b     new -> red     a/1 Map
      c     new -> red     a/1 Map
      a     red -> green   exhibit 1: a/1 Map
      b     red -> green   exhibit 1: a/1 Map
      c     red -> green   exhibit 1: a/1 Map
    > split c d
      minority: a b | minority: c d
    > register d Log
      d     new -> red     d/1 Log
    > settle
      c     new -> red     d/1 Log
      d     new -> green   exhibit 1: a/1 Map
    > show
      minority: a b | minority: c d
      a:
        green   exhibit 1: a/1 Map
      b:
        green   exhibit 1: a/1 Map
      c:
        green   exhibit 1: a/1 Map
        red     d/1 Log
      d:
        green   exhibit 1: a/1 Map
        red     d/1 Log
    """)
}

test "two entries with one title are two exhibits" with scenarios {
  expect_transcript("""
    > offices hq
    > register hq Map
      hq     new -> red     hq/1 Map
      hq     red -> green   exhibit 1: hq/1 Map
    > register hq Map
      hq     new -> red     hq/2 Map
      hq     red -> green   exhibit 2: hq/2 Map
    """)
}

test "the columns line up by characters, and not by bytes" with scenarios {
  expect_transcript("""
    > offices Zürich hq
    > register hq Map
      hq         new -> red     hq/1 Map
    > settle
      Zürich     new -> red     hq/1 Map
      Zürich     red -> green   exhibit 1: hq/1 Map
      hq         red -> green   exhibit 1: hq/1 Map
    """)
}

test "files, mistakes and exit codes" with scenarios {
  with_tool(() => {
    expect run_command("script").stdout
      == "> offices hq\n> show\n  majority: hq\n  hq: no entries\n"
    expect run_command("", input: "# nothing\n") == CommandResult {}
    expect run_command("", input: "offices a\n\nsplit b\nshow") == CommandResult {
      exit_code: 1,
      stdout: "> offices a\n",
      stderr: "exhibits: line 3: there's no office named b\n",
    }

    expect run_command("x")
      == CommandResult { exit_code: 2, stderr: "exhibits: \"x\": no such file or folder\n" }
  })
}

// Expects a script to print `printed`, and then to stop at a mistake.
fn expect_mistake(input: Str, line: Int, message: Str, printed: Str = "") {
  with_tool(() => {
    expect run_command("", input: input) == CommandResult {
      exit_code: 1,
      stdout: printed,
      stderr: "exhibits: line {line}: {message}\n",
    }
  })
}

test "a comment after the offices is refused" with scenarios {
  message = "an office's name can't begin with #"
  expect_mistake("offices a b c # three offices\nsplit a b\nregister a Map\nsettle\n", 1, message)
  expect_mistake("# The harbor inquiry\n\noffices hq #4 hq\nshow\n", 3, message)
}

test "# may be inside a name, and anywhere in a title" with scenarios {
  input = "offices room#4 hq\r\n# a comment\r\nregister room#4 #7 Knife # in a bag\r\nsettle\r\n"
  with_tool(() => {
    expect run_command("", input: input) == CommandResult {
      stdout: """
        > offices room#4 hq
        > register room#4 #7 Knife # in a bag
          room#4     new -> red     room#4/1 #7 Knife # in a bag
        > settle
          hq         new -> red     room#4/1 #7 Knife # in a bag
          room#4     red -> green   exhibit 1: room#4/1 #7 Knife # in a bag
          hq         red -> green   exhibit 1: room#4/1 #7 Knife # in a bag

        """,
    }
  })
}

test "a line that ends in a carriage return alone is refused" with scenarios {
  message = "a line must end with LF or CRLF"
  expect_mistake("# The harbor inquiry\roffices a b c\rregister a Map\rsettle\r", 1, message)
  expect_mistake(
    "offices a b c\nregister b Letter\nregister a Map\rsettle\nshow\n",
    3,
    message,
    printed: "> offices a b c\n> register b Letter\n  b     new -> red     b/1 Letter\n",
  )
}

test "a line that an editor would show as two is refused" with scenarios {
  message = "a line must end with LF or CRLF"
  expect_mistake(
    "offices hq\nregister hq Map\n# From the harbor\u{2028}register hq Knife\nshow\n",
    3,
    message,
    printed: """
      > offices hq
      > register hq Map
        hq     new -> red     hq/1 Map
        hq     red -> green   exhibit 1: hq/1 Map

      """,
  )
  expect_mistake(
    "offices hq\nregister hq Knife\u{85}settle\nshow\n",
    2,
    message,
    printed: "> offices hq\n",
  )
}

table Ending  | text: Str   | is_separator: Bool {
  lf          | "\n"        | false
  crlf        | "\r\n"      | false
  padded_crlf | "\r \t\r\n" | false
  cr          | "\r"        | false
  next_line   | "\u{85}"    | true
  line        | "\u{2028}"  | true
  paragraph   | "\u{2029}"  | true
}

test "line ends never change what a script means" (endings: [Ending; 5]) with scenarios {
  lines = ["offices a b", "# A comment", "register a Map", "settle", "show"]
  var input = ""
  for at, line in lines { input.add("{line}{endings[at].text}") }

  // It runs as it would with LF, and stops at the first line that runs into the next. A separator
  // is refused even after the last.
  stop = endings[..lines.size - 1].find_where(ending => ending == :cr or ending.is_separator)
    else endings.find_where(ending => ending.is_separator)
  with_tool(() => {
    stdout = run_command("", input: lines[..stop else lines.size].join("\n")).stdout
    result = run_command("", input: input)
    if stop is some(at) {
      stderr = "exhibits: line {at + 1}: a line must end with LF or CRLF\n"
      expect result == CommandResult { exit_code: 1, stdout, stderr }
    } else {
      expect result == CommandResult { stdout }
    }
  })
}

test "two names that would print alike are refused" with scenarios {
  input = "offices a\u{1} a\u{2} c\nregister a\u{1} Map\nsettle\n"
  expect_mistake(input, 1, "an office's name can't have a control character")
}

test "a name is refused just if it would be printed as something else, or as a blank" (drawn: Char)
    with scenarios {
  c = each(drawn, '\u{b}', '\u{7f}', '\u{85}', '\u{a0}', '\u{200b}', '\u{202e}', '\u{fffd}')
  name = "a{c}z"
  if name.words().count() > 1 { return }  // White space makes two names.

  with_tool(() => {
    is_kept = run_command("", input: "offices hq\nregister hq {name}").stdout.contains(name)
    result = run_command("", input: "offices {name}\nshow")
    if c is '\u{85}' | '\u{2028}' | '\u{2029}' {
      stderr = "exhibits: line 1: a line must end with LF or CRLF\n"
      expect not is_kept and result == CommandResult { exit_code: 1, stderr }
    } else if model.blank_codes().has(Int(c)) {
      stderr = "exhibits: line 1: an office's name can't have a blank character\n"
      expect is_kept and result == CommandResult { exit_code: 1, stderr }
    } else if is_kept {
      stdout = "> offices {name}\n> show\n  majority: {name}\n  {name}: no entries\n"
      expect result == CommandResult { stdout }
    } else {
      stderr = "exhibits: line 1: an office's name can't have a control character\n"
      expect result == CommandResult { exit_code: 1, stderr }
    }
  })
}

test "a name with a blank character is refused" with scenarios {
  message = "an office's name can't have a blank character"
  expect_mistake(
    "offices hq north south \u{a0}\nsplit hq north\nregister hq Map\nsettle\n",
    1,
    message,
  )
  expect_mistake("offices a a\u{200b}\nshow\n", 1, message)
  expect_mistake(
    "\u{feff}offices hq c#\n# The\u{a0}harbor\nregister hq Room\u{a0}4\nopen hq\u{200b} at hq\nshow\n",
    4,
    message,
    printed: """
      > offices hq c#
      > register hq Room\u{a0}4
        hq     new -> red     hq/1 Room\u{a0}4

      """,
  )
}

test "a name can't control the terminal" with scenarios {
  with_tool(() => {
    input = each("offices a\u{1b}[2J\nshow\nsplit b\u{1b}[2J", "offices a\nshow\nsplit b\u{1b}[2J")
    result = run_command("", input: input)
    expect result.exit_code == 1 and not (result.stdout + result.stderr).contains("\u{1b}")
  })
}

test "a title can't control the terminal" with scenarios {
  with_tool(() => {
    expect run_command("", input: "offices hq\nregister hq Map\u{1b}[2J\nshow\n") == CommandResult {
      stdout: """
        > offices hq
        > register hq Map\u{fffd}[2J
          hq     new -> red     hq/1 Map\u{fffd}[2J
          hq     red -> green   exhibit 1: hq/1 Map\u{fffd}[2J
        > show
          majority: hq
          hq:
            green   exhibit 1: hq/1 Map\u{fffd}[2J

        """,
    }
  })
}

test "a random run numbers every entry, and its transcript replays" (seed: Int) with scenarios {
  var transcript = ""
  with_tool(() => {
    transcript = run_command("--random={seed} --entries 6").stdout
  })

  expect transcript.count("-> green ") == 5 * 6 and transcript.count("  green   exhibit 6: ") == 5
  expect_transcript(transcript.trim_end())
}

test "a random run goes by its seed, and has 12 entries and some interruptions" with scenarios {
  with_tool(() => {
    transcript = run_command("--random 7").stdout
    expect transcript.count("> register ") == 12
    expect transcript.contains("minority: ") and transcript.contains("red -> yellow")
    expect run_command("--random 7").stdout == transcript
    expect run_command("--random 8").stdout != transcript
  })
}

test "options that don't go together are refused" with scenarios {
  with_tool(() => {
    arguments = each("script --random 1", "--entries 3", "--random 1 --entries=-1", "--random x")
    result = run_command(arguments)
    expect result.exit_code == 2 and result.stdout == ""
  })
}

// Makes up a script that begins with offices a to d, and shows the lists after every command.
fn watched_script(seed: u32, has_notices: Bool, has_urgent: Bool) -> Text {
  var rng = random.new(seed), text = "offices a b c d\n"
  var offices: List<Text> = ["a", "b", "c", "d"]
  for line in 0..40 {
    names = rng.sample(offices, 1 + rng.below(offices.size))
    text.add(match rng.below(if has_notices { 12 } else { 10 }) {
      0 if has_urgent => "urgent {names[0]} Title{line}"
      0..=2 => "register {names[0]} Title{line}"
      3 => "split {names.join(" ")}"
      4 => "join {names.join(" ")}"
      5 => "settle"
      10 => "close {names[names.size - 1]} at {names[0]}"
      11 => {
        offices.push("new{line}")
        "open new{line} at {names[0]}"
      }
      else => "step {names.join(" ")}"
    })

    text.add("\nshow\n")
  }

  text
}

// Each office's entries, as in "a/1 Map", with their colors, as in "red" or "green exhibit 1:".
type Lists = Map<(Text, Text), Text>

// Takes "COLOR [exhibit N:] [urgent] OFFICE/N TITLE" or "COLOR notice ..." apart, into the entry
// and the rest.
fn entry_and_color(words: [Text]) -> (Text, Text) {
  start = if words[1] == "exhibit" { 3 } else { 1 }
  (words[start..].join(" "), words[..start].join(" "))
}

// The notices that are green at the office, as in "close a".
fn green_notices(office: Str, lists: Lists) -> List<Text> {
  lists.filter_map((key, color) => if key.0 == office and color == "green" {
    copy (try key.1.cut_text(": ").1)
  } else {
    none
  })
}

// The first four of the offices were on the `offices` line.
fn open_at(office: Str, lists: Lists, offices: [Text]) -> List<Text> {
  notices = green_notices(office, lists)
  offices.filter(
    name => (offices[..4].has(name) or notices.has("open {name}"))
      and not notices.has("close {name}")
  )
}

test "the printed changes add up to what `show` prints" (
  seed: u32,
  has_notices: Bool,
  has_urgent: Bool,
) with scenarios {
  var transcript = ""
  with_tool(() => {
    transcript = run_command("", input: watched_script(seed, has_notices, has_urgent)).stdout
  })

  var followed = Lists(), show_count = 0, offices: List<Text> = ["a", "b", "c", "d"]
  for block in transcript.split_text("\n> ") {
    lines: List<List<Text>> = block.lines().map(line => line.words().map(word => copy word))
    var shown = Lists(), heading = "", listed = Set<Text>()
    if lines[0] is ["open", name, ..] { offices.push(name) }
    for words in lines[1..] {
      match words {
        [office, from, "->", ..] => {
          (entry, color) = entry_and_color(words[3..])
          expect from == (followed.get((office, entry)) else "new") and from != words[3]
          followed[(office, entry)] = color
        }
        ["red" | "yellow" | "green", ..] => {
          (entry, color) = entry_and_color(words)
          expect shown.put((heading, entry), color) is none
        }
        ["open:", ..] =>
          expect words[1..] == open_at(heading, shown, offices) and listed.add(heading)
        else => heading = words[0].trim_suffix(":")
      }
    }

    if lines[0] == ["show"] {
      expect shown == followed
      expect listed == Set.of(offices.filter(office => not green_notices(office, shown).is_empty()))
      show_count += 1
    }
  }

  expect show_count == 40
}

test "once the hearings have closed, headquarters numbers entries on its own" with scenarios {
  expect_transcript("""
    > offices hq north south
    > register north Harbor logbook
      north     new -> red     north/1 Harbor logbook
    > close north at north
      north     new -> red     notice north/2: close north
    > close south at hq
      hq        new -> red     notice hq/1: close south
    > settle
      hq        new -> red     north/1 Harbor logbook
      hq        new -> red     notice north/2: close north
      north     new -> red     notice hq/1: close south
      south     new -> red     notice hq/1: close south
      hq        red -> green   notice hq/1: close south
      south     new -> red     north/1 Harbor logbook
      south     new -> red     notice north/2: close north
      hq        red -> green   exhibit 1: north/1 Harbor logbook
      hq        red -> green   notice north/2: close north
      north     red -> green   notice hq/1: close south
      south     red -> green   notice hq/1: close south
      north     red -> green   exhibit 1: north/1 Harbor logbook
      north     red -> green   notice north/2: close north
      south     red -> green   exhibit 1: north/1 Harbor logbook
      south     red -> green   notice north/2: close north
    > split hq
      majority: hq | minority: north south
    > register hq Survey map
      hq        new -> red     hq/2 Survey map
      hq        red -> green   exhibit 2: hq/2 Survey map
    > show
      majority: hq | minority: north south
      hq:
        green   notice hq/1: close south
        green   exhibit 1: north/1 Harbor logbook
        green   notice north/2: close north
        green   exhibit 2: hq/2 Survey map
        open: hq
      north:
        green   notice hq/1: close south
        green   exhibit 1: north/1 Harbor logbook
        green   notice north/2: close north
        open: hq
      south:
        green   notice hq/1: close south
        green   exhibit 1: north/1 Harbor logbook
        green   notice north/2: close north
        open: hq
    """)
}

test "a group goes by one member's green notices, even before its exchange" with scenarios {
  expect_transcript("""
    > offices a b c d e
    > close d at a
      a     new -> red     notice a/1: close d
    > close e at a
      a     new -> red     notice a/2: close e
    > step
      b     new -> red     notice a/1: close d
      b     new -> red     notice a/2: close e
      c     new -> red     notice a/1: close d
      c     new -> red     notice a/2: close e
      d     new -> red     notice a/1: close d
      d     new -> red     notice a/2: close e
      e     new -> red     notice a/1: close d
      e     new -> red     notice a/2: close e
    > step a
      a     red -> green   notice a/1: close d
      a     red -> green   notice a/2: close e
    > split a b
      majority: a b | minority: c d e
      c     red -> yellow  notice a/1: close d
      c     red -> yellow  notice a/2: close e
      d     red -> yellow  notice a/1: close d
      d     red -> yellow  notice a/2: close e
      e     red -> yellow  notice a/1: close d
      e     red -> yellow  notice a/2: close e
      b     red -> yellow  notice a/1: close d
      b     red -> yellow  notice a/2: close e
    > settle
      b  yellow -> green   notice a/1: close d
      b  yellow -> green   notice a/2: close e
    > register b Map
      b     new -> red     b/1 Map
    > register c Letter
      c     new -> red     c/1 Letter
    > settle
      a     new -> red     b/1 Map
      d     new -> red     c/1 Letter
      e     new -> red     c/1 Letter
      a     red -> green   exhibit 1: b/1 Map
      b     red -> green   exhibit 1: b/1 Map
    > show
      majority: a b | minority: c d e
      a:
        green   notice a/1: close d
        green   notice a/2: close e
        green   exhibit 1: b/1 Map
        open: a b c
      b:
        green   notice a/1: close d
        green   notice a/2: close e
        green   exhibit 1: b/1 Map
        open: a b c
      c:
        yellow  notice a/1: close d
        yellow  notice a/2: close e
        red     c/1 Letter
      d:
        yellow  notice a/1: close d
        yellow  notice a/2: close e
        red     c/1 Letter
      e:
        yellow  notice a/1: close d
        yellow  notice a/2: close e
        red     c/1 Letter
    """)
}

test "a notice that would cost the majority waits until another allows it" with scenarios {
  expect_transcript("""
    > offices a b c
    > split c
      majority: a b | minority: c
    > settle
    > close b at a
      a     new -> red     notice a/1: close b
    > register a Map
      a     new -> red     a/2 Map
    > settle
      b     new -> red     notice a/1: close b
      b     new -> red     a/2 Map
      a     red -> green   exhibit 1: a/2 Map
      b     red -> green   exhibit 1: a/2 Map
    > show
      majority: a b | minority: c
      a:
        green   exhibit 1: a/2 Map
        red     notice a/1: close b
      b:
        green   exhibit 1: a/2 Map
        red     notice a/1: close b
      c: no entries
    > close c at b
      b     new -> red     notice b/1: close c
    > settle
      a     new -> red     notice b/1: close c
      a     red -> green   notice b/1: close c
      a     red -> green   notice a/1: close b
      b     red -> green   notice b/1: close c
      b     red -> green   notice a/1: close b
    > split a
      majority: a | minority: b | minority: c
    > register a Letter
      a     new -> red     a/3 Letter
      a     red -> green   exhibit 2: a/3 Letter
    """)
}

test "a closed office's entries get numbers, and the last open office can't close" with scenarios {
  expect_transcript("""
    > offices hq north south
    > split north
      majority: hq south | minority: north
    > close hq at north
      north     new -> red     notice north/1: close hq
    > register north Logbook
      north     new -> red     north/2 Logbook
    > close north at hq
      hq        new -> red     notice hq/1: close north
    > settle
      south     new -> red     notice hq/1: close north
      hq        red -> green   notice hq/1: close north
      south     red -> green   notice hq/1: close north
    > register north Late letter
      north     new -> red     north/3 Late letter
    > join
      majority: hq north south
    > settle
      hq        new -> red     notice north/1: close hq
      hq        new -> red     north/2 Logbook
      hq        new -> red     north/3 Late letter
      north     new -> green   notice hq/1: close north
      south     new -> red     notice north/1: close hq
      south     new -> red     north/2 Logbook
      south     new -> red     north/3 Late letter
      hq        red -> green   notice north/1: close hq
      hq        red -> green   exhibit 1: north/2 Logbook
      hq        red -> green   exhibit 2: north/3 Late letter
      north     red -> green   notice north/1: close hq
      north     red -> green   exhibit 1: north/2 Logbook
      north     red -> green   exhibit 2: north/3 Late letter
      south     red -> green   notice north/1: close hq
      south     red -> green   exhibit 1: north/2 Logbook
      south     red -> green   exhibit 2: north/3 Late letter
    > close south at south
      south     new -> red     notice south/1: close south
    > settle
      hq        new -> red     notice south/1: close south
      north     new -> red     notice south/1: close south
    > show
      majority: hq north south
      hq:
        green   notice hq/1: close north
        green   notice north/1: close hq
        green   exhibit 1: north/2 Logbook
        green   exhibit 2: north/3 Late letter
        red     notice south/1: close south
        open: south
      north:
        green   notice hq/1: close north
        green   notice north/1: close hq
        green   exhibit 1: north/2 Logbook
        green   exhibit 2: north/3 Late letter
        red     notice south/1: close south
        open: south
      south:
        green   notice hq/1: close north
        green   notice north/1: close hq
        green   exhibit 1: north/2 Logbook
        green   exhibit 2: north/3 Late letter
        red     notice south/1: close south
        open: south
    """)
}

test "a yellow notice with a place can make a group a minority" with scenarios {
  expect_transcript("""
    > offices a b c
    > split c
      majority: a b | minority: c
    > settle
    > close c at a
      a     new -> red     notice a/1: close c
    > step b
      b     new -> red     notice a/1: close c
    > split b c
      minority: a | minority: b c
      a     red -> yellow  notice a/1: close c
      b     red -> yellow  notice a/1: close c
    > settle
      c     new -> yellow  notice a/1: close c
    > register c Letter
      c     new -> red     c/1 Letter
    > settle
      b     new -> red     c/1 Letter
    > join
      majority: a b c
    > settle
      a     new -> red     c/1 Letter
      a  yellow -> green   notice a/1: close c
      a     red -> green   exhibit 1: c/1 Letter
      b  yellow -> green   notice a/1: close c
      b     red -> green   exhibit 1: c/1 Letter
      c  yellow -> green   notice a/1: close c
      c     red -> green   exhibit 1: c/1 Letter
    """)
}

test "a closing in any other form is refused" with scenarios {
  message = "expected: close NAME at OFFICE"
  expect_mistake("offices hq north\nclose hq north\n", 2, message, printed: "> offices hq north\n")
}

test "a new office learns the exhibits, and counts once its notice is green" with scenarios {
  expect_transcript("""
    > offices hq
    > register hq Map
      hq     new -> red     hq/1 Map
      hq     red -> green   exhibit 1: hq/1 Map
    > open eastgate at hq
      majority: hq eastgate
      hq           new -> red     notice hq/2: open eastgate
    > register eastgate Letter
      eastgate     new -> red     eastgate/1 Letter
    > settle
      hq           new -> red     eastgate/1 Letter
      eastgate     new -> green   exhibit 1: hq/1 Map
      eastgate     new -> red     notice hq/2: open eastgate
      hq           red -> green   notice hq/2: open eastgate
      hq           red -> green   exhibit 2: eastgate/1 Letter
      eastgate     red -> green   notice hq/2: open eastgate
      eastgate     red -> green   exhibit 2: eastgate/1 Letter
    > split hq
      minority: hq | minority: eastgate
    > register hq Invoice
      hq           new -> red     hq/3 Invoice
    > show
      minority: hq | minority: eastgate
      hq:
        green   exhibit 1: hq/1 Map
        green   notice hq/2: open eastgate
        green   exhibit 2: eastgate/1 Letter
        red     hq/3 Invoice
        open: hq eastgate
      eastgate:
        green   exhibit 1: hq/1 Map
        green   notice hq/2: open eastgate
        green   exhibit 2: eastgate/1 Letter
        open: hq eastgate
    """)
}

test "a closed office's name can't be used again" with scenarios {
  printed = """
    > offices hq north
    > close north at hq
      hq        new -> red     notice hq/1: close north
    > settle
      north     new -> red     notice hq/1: close north
      hq        red -> green   notice hq/1: close north
      north     red -> green   notice hq/1: close north

    """
  input = "offices hq north\nclose north at hq\nsettle\nopen north at hq\nshow\n"
  expect_mistake(input, 4, "two offices are named north", printed: printed)
}

test "an opening interrupts its group, and waits while the new office is away" with scenarios {
  expect_transcript("""
    > offices a b
    > close b at a
      a     new -> red     notice a/1: close b
    > open Köln at a
      majority: a b Köln
      a        red -> yellow  notice a/1: close b
      a        new -> red     notice a/2: open Köln
    > split Köln
      majority: a b | minority: Köln
    > settle
      b        new -> yellow  notice a/1: close b
      b        new -> red     notice a/2: open Köln
      a     yellow -> green   notice a/1: close b
      b     yellow -> green   notice a/1: close b
    > split a Köln
      majority: a Köln | minority: b
    > settle
      Köln     new -> green   notice a/1: close b
      Köln     new -> red     notice a/2: open Köln
      a        red -> green   notice a/2: open Köln
      Köln     red -> green   notice a/2: open Köln
    """)
}

test "an urgent entry is marked in every color, and a title marks nothing" with scenarios {
  expect_transcript("""
    > offices hq north
    > urgent hq Confession #2
      hq        new -> red     urgent hq/1 Confession #2
    > register hq urgent letter
      hq        new -> red     hq/2 urgent letter
    > split north
      minority: hq | minority: north
      hq        red -> yellow  urgent hq/1 Confession #2
      hq        red -> yellow  hq/2 urgent letter
    > show
      minority: hq | minority: north
      hq:
        yellow  urgent hq/1 Confession #2
        yellow  hq/2 urgent letter
      north: no entries
    > join
      majority: hq north
    > settle
      north     new -> yellow  urgent hq/1 Confession #2
      north     new -> yellow  hq/2 urgent letter
      hq     yellow -> green   exhibit 1: urgent hq/1 Confession #2
      hq     yellow -> green   exhibit 2: hq/2 urgent letter
      north  yellow -> green   exhibit 1: urgent hq/1 Confession #2
      north  yellow -> green   exhibit 2: hq/2 urgent letter
    """)
}

test "in a majority that's ordering, an urgent entry takes the next place" with scenarios {
  expect_transcript("""
    > offices hq north
    > register hq Receipt
      hq        new -> red     hq/1 Receipt
    > urgent north Confession
      north     new -> red     urgent north/1 Confession
    > step hq
      hq        new -> red     urgent north/1 Confession
    > show
      majority: hq north
      hq:
        red     hq/1 Receipt
        red     urgent north/1 Confession
      north:
        red     urgent north/1 Confession
    > settle
      north     new -> red     hq/1 Receipt
      hq        red -> green   exhibit 1: hq/1 Receipt
      hq        red -> green   exhibit 2: urgent north/1 Confession
      north     red -> green   exhibit 1: hq/1 Receipt
      north     red -> green   exhibit 2: urgent north/1 Confession
    """)
}

test "an urgent entry needs a title" with scenarios {
  printed = """
    > offices hq
    > urgent hq Knife
      hq     new -> red     urgent hq/1 Knife
      hq     red -> green   exhibit 1: urgent hq/1 Knife

    """
  input = "offices hq\nurgent hq Knife\nurgent hq\nshow\n"
  expect_mistake(input, 3, "expected: urgent OFFICE TITLE", printed: printed)
}

test "an unknown command is refused with a list of the commands" with scenarios {
  message = "expected register, urgent, open, close, split, join, step, settle or show"
  expect_mistake("offices hq\nrush hq Knife\n", 2, message, printed: "> offices hq\n")
}

test "an urgent entry goes ahead of the ordinary ones that were waiting" with scenarios {
  expect_transcript("""
    > offices hq north
    > split north
      minority: hq | minority: north
    > register hq Routine letter
      hq        new -> red     hq/1 Routine letter
    > register hq Receipt
      hq        new -> red     hq/2 Receipt
    > urgent north Signed confession
      north     new -> red     urgent north/1 Signed confession
    > join
      majority: hq north
    > settle
      hq        new -> red     urgent north/1 Signed confession
      north     new -> red     hq/1 Routine letter
      north     new -> red     hq/2 Receipt
      hq        red -> green   exhibit 1: urgent north/1 Signed confession
      hq        red -> green   exhibit 2: hq/1 Routine letter
      hq        red -> green   exhibit 3: hq/2 Receipt
      north     red -> green   exhibit 1: urgent north/1 Signed confession
      north     red -> green   exhibit 2: hq/1 Routine letter
      north     red -> green   exhibit 3: hq/2 Receipt
    """)
}

test "urgent entries go in the order that the leader heard of them" with scenarios {
  expect_transcript("""
    > offices hq north south
    > split north
      majority: hq south | minority: north
    > split south
      minority: hq | minority: north | minority: south
    > register hq Receipt
      hq        new -> red     hq/1 Receipt
    > urgent south Knife
      south     new -> red     urgent south/1 Knife
    > urgent north Confession
      north     new -> red     urgent north/1 Confession
    > urgent north Photograph
      north     new -> red     urgent north/2 Photograph
    > register north Timetable
      north     new -> red     north/3 Timetable
    > join
      majority: hq north south
    > settle
      hq        new -> red     urgent north/1 Confession
      hq        new -> red     urgent north/2 Photograph
      hq        new -> red     north/3 Timetable
      hq        new -> red     urgent south/1 Knife
      north     new -> red     hq/1 Receipt
      north     new -> red     urgent south/1 Knife
      south     new -> red     hq/1 Receipt
      south     new -> red     urgent north/1 Confession
      south     new -> red     urgent north/2 Photograph
      south     new -> red     north/3 Timetable
      hq        red -> green   exhibit 1: urgent north/1 Confession
      hq        red -> green   exhibit 2: urgent north/2 Photograph
      hq        red -> green   exhibit 3: urgent south/1 Knife
      hq        red -> green   exhibit 4: hq/1 Receipt
      hq        red -> green   exhibit 5: north/3 Timetable
      north     red -> green   exhibit 1: urgent north/1 Confession
      north     red -> green   exhibit 2: urgent north/2 Photograph
      north     red -> green   exhibit 3: urgent south/1 Knife
      north     red -> green   exhibit 4: hq/1 Receipt
      north     red -> green   exhibit 5: north/3 Timetable
      south     red -> green   exhibit 1: urgent north/1 Confession
      south     red -> green   exhibit 2: urgent north/2 Photograph
      south     red -> green   exhibit 3: urgent south/1 Knife
      south     red -> green   exhibit 4: hq/1 Receipt
      south     red -> green   exhibit 5: north/3 Timetable
    """)
}

test "show lists an urgent entry first in a minority too" with scenarios {
  expect_transcript("""
    > offices hq north south east
    > split hq north
      minority: hq north | minority: south east
    > settle
    > register hq Receipt
      hq        new -> red     hq/1 Receipt
    > urgent north Confession
      north     new -> red     urgent north/1 Confession
    > settle
      hq        new -> red     urgent north/1 Confession
      north     new -> red     hq/1 Receipt
    > show
      minority: hq north | minority: south east
      hq:
        red     urgent north/1 Confession
        red     hq/1 Receipt
      north:
        red     urgent north/1 Confession
        red     hq/1 Receipt
      south: no entries
      east: no entries
    """)
}

test "a closed office's urgent entry goes ahead of a notice" with scenarios {
  expect_transcript("""
    > offices hq north south
    > close south at hq
      hq        new -> red     notice hq/1: close south
    > settle
      north     new -> red     notice hq/1: close south
      south     new -> red     notice hq/1: close south
      hq        red -> green   notice hq/1: close south
      north     red -> green   notice hq/1: close south
      south     red -> green   notice hq/1: close south
    > split north
      minority: hq south | minority: north
    > split south
      minority: hq | minority: north | minority: south
    > close north at hq
      hq        new -> red     notice hq/2: close north
    > urgent south Late statement
      south     new -> red     urgent south/1 Late statement
    > join
      majority: hq north south
    > settle
      hq        new -> red     urgent south/1 Late statement
      north     new -> red     notice hq/2: close north
      north     new -> red     urgent south/1 Late statement
      south     new -> red     notice hq/2: close north
      hq        red -> green   exhibit 1: urgent south/1 Late statement
      hq        red -> green   notice hq/2: close north
      north     red -> green   exhibit 1: urgent south/1 Late statement
      north     red -> green   notice hq/2: close north
      south     red -> green   exhibit 1: urgent south/1 Late statement
      south     red -> green   notice hq/2: close north
    > show
      majority: hq north south
      hq:
        green   notice hq/1: close south
        green   exhibit 1: urgent south/1 Late statement
        green   notice hq/2: close north
        open: hq
      north:
        green   notice hq/1: close south
        green   exhibit 1: urgent south/1 Late statement
        green   notice hq/2: close north
        open: hq
      south:
        green   notice hq/1: close south
        green   exhibit 1: urgent south/1 Late statement
        green   notice hq/2: close north
        open: hq
    """)
}

test "an urgent entry takes its office's earlier entry to the front with it" with scenarios {
  expect_transcript("""
    > offices hq north
    > split north
      minority: hq | minority: north
    > register hq Receipt
      hq        new -> red     hq/1 Receipt
    > register north Map
      north     new -> red     north/1 Map
    > urgent north Confession
      north     new -> red     urgent north/2 Confession
    > join
      majority: hq north
    > settle
      hq        new -> red     north/1 Map
      hq        new -> red     urgent north/2 Confession
      north     new -> red     hq/1 Receipt
      hq        red -> green   exhibit 1: north/1 Map
      hq        red -> green   exhibit 2: urgent north/2 Confession
      hq        red -> green   exhibit 3: hq/1 Receipt
      north     red -> green   exhibit 1: north/1 Map
      north     red -> green   exhibit 2: urgent north/2 Confession
      north     red -> green   exhibit 3: hq/1 Receipt
    """)
}

test "an urgent entry doesn't wait behind the letters that another one takes along" with scenarios {
  expect_transcript("""
    > offices hq north
    > split north
      minority: hq | minority: north
    > register hq Letter
      hq        new -> red     hq/1 Letter
    > register hq Receipt
      hq        new -> red     hq/2 Receipt
    > urgent hq Knife
      hq        new -> red     urgent hq/3 Knife
    > urgent north Confession
      north     new -> red     urgent north/1 Confession
    > join
      majority: hq north
    > settle
      hq        new -> red     urgent north/1 Confession
      north     new -> red     hq/1 Letter
      north     new -> red     hq/2 Receipt
      north     new -> red     urgent hq/3 Knife
      hq        red -> green   exhibit 1: urgent north/1 Confession
      hq        red -> green   exhibit 2: hq/1 Letter
      hq        red -> green   exhibit 3: hq/2 Receipt
      hq        red -> green   exhibit 4: urgent hq/3 Knife
      north     red -> green   exhibit 1: urgent north/1 Confession
      north     red -> green   exhibit 2: hq/1 Letter
      north     red -> green   exhibit 3: hq/2 Receipt
      north     red -> green   exhibit 4: urgent hq/3 Knife
    """)
}

test "urgent entries go by the letters still ahead of them, which are counted afresh"
    with scenarios {
  expect_transcript("""
    > offices hq north south
    > split north
      majority: hq south | minority: north
    > split south
      minority: hq | minority: north | minority: south
    > register hq Letter
      hq        new -> red     hq/1 Letter
    > register hq Receipt
      hq        new -> red     hq/2 Receipt
    > register hq Invoice
      hq        new -> red     hq/3 Invoice
    > urgent hq Knife
      hq        new -> red     urgent hq/4 Knife
    > register hq Diary
      hq        new -> red     hq/5 Diary
    > register south Ticket
      south     new -> red     south/1 Ticket
    > register south Timetable
      south     new -> red     south/2 Timetable
    > urgent south Photograph
      south     new -> red     urgent south/3 Photograph
    > register north Map
      north     new -> red     north/1 Map
    > urgent north Confession
      north     new -> red     urgent north/2 Confession
    > register north Logbook
      north     new -> red     north/3 Logbook
    > register north Chart
      north     new -> red     north/4 Chart
    > urgent north Statement
      north     new -> red     urgent north/5 Statement
    > join
      majority: hq north south
    > settle
      hq        new -> red     north/1 Map
      hq        new -> red     urgent north/2 Confession
      hq        new -> red     north/3 Logbook
      hq        new -> red     north/4 Chart
      hq        new -> red     urgent north/5 Statement
      hq        new -> red     south/1 Ticket
      hq        new -> red     south/2 Timetable
      hq        new -> red     urgent south/3 Photograph
      north     new -> red     hq/1 Letter
      north     new -> red     hq/2 Receipt
      north     new -> red     hq/3 Invoice
      north     new -> red     urgent hq/4 Knife
      north     new -> red     hq/5 Diary
      north     new -> red     south/1 Ticket
      north     new -> red     south/2 Timetable
      north     new -> red     urgent south/3 Photograph
      south     new -> red     hq/1 Letter
      south     new -> red     hq/2 Receipt
      south     new -> red     hq/3 Invoice
      south     new -> red     urgent hq/4 Knife
      south     new -> red     hq/5 Diary
      south     new -> red     north/1 Map
      south     new -> red     urgent north/2 Confession
      south     new -> red     north/3 Logbook
      south     new -> red     north/4 Chart
      south     new -> red     urgent north/5 Statement
      hq        red -> green   exhibit 1: north/1 Map
      hq        red -> green   exhibit 2: urgent north/2 Confession
      hq        red -> green   exhibit 3: north/3 Logbook
      hq        red -> green   exhibit 4: north/4 Chart
      hq        red -> green   exhibit 5: urgent north/5 Statement
      hq        red -> green   exhibit 6: south/1 Ticket
      hq        red -> green   exhibit 7: south/2 Timetable
      hq        red -> green   exhibit 8: urgent south/3 Photograph
      hq        red -> green   exhibit 9: hq/1 Letter
      hq        red -> green   exhibit 10: hq/2 Receipt
      hq        red -> green   exhibit 11: hq/3 Invoice
      hq        red -> green   exhibit 12: urgent hq/4 Knife
      hq        red -> green   exhibit 13: hq/5 Diary
      north     red -> green   exhibit 1: north/1 Map
      north     red -> green   exhibit 2: urgent north/2 Confession
      north     red -> green   exhibit 3: north/3 Logbook
      north     red -> green   exhibit 4: north/4 Chart
      north     red -> green   exhibit 5: urgent north/5 Statement
      north     red -> green   exhibit 6: south/1 Ticket
      north     red -> green   exhibit 7: south/2 Timetable
      north     red -> green   exhibit 8: urgent south/3 Photograph
      north     red -> green   exhibit 9: hq/1 Letter
      north     red -> green   exhibit 10: hq/2 Receipt
      north     red -> green   exhibit 11: hq/3 Invoice
      north     red -> green   exhibit 12: urgent hq/4 Knife
      north     red -> green   exhibit 13: hq/5 Diary
      south     red -> green   exhibit 1: north/1 Map
      south     red -> green   exhibit 2: urgent north/2 Confession
      south     red -> green   exhibit 3: north/3 Logbook
      south     red -> green   exhibit 4: north/4 Chart
      south     red -> green   exhibit 5: urgent north/5 Statement
      south     red -> green   exhibit 6: south/1 Ticket
      south     red -> green   exhibit 7: south/2 Timetable
      south     red -> green   exhibit 8: urgent south/3 Photograph
      south     red -> green   exhibit 9: hq/1 Letter
      south     red -> green   exhibit 10: hq/2 Receipt
      south     red -> green   exhibit 11: hq/3 Invoice
      south     red -> green   exhibit 12: urgent hq/4 Knife
      south     red -> green   exhibit 13: hq/5 Diary
    """)
}

test "show goes by letters and not notices, and then by when that office heard" with scenarios {
  expect_transcript("""
    > offices hq north south east
    > split hq north
      minority: hq north | minority: south east
    > settle
    > register hq Letter
      hq        new -> red     hq/1 Letter
    > urgent hq Knife
      hq        new -> red     urgent hq/2 Knife
    > close east at north
      north     new -> red     notice north/1: close east
    > close south at north
      north     new -> red     notice north/2: close south
    > register north Map
      north     new -> red     north/3 Map
    > urgent north Confession
      north     new -> red     urgent north/4 Confession
    > settle
      hq        new -> red     notice north/1: close east
      hq        new -> red     notice north/2: close south
      hq        new -> red     north/3 Map
      hq        new -> red     urgent north/4 Confession
      north     new -> red     hq/1 Letter
      north     new -> red     urgent hq/2 Knife
    > show
      minority: hq north | minority: south east
      hq:
        red     hq/1 Letter
        red     urgent hq/2 Knife
        red     notice north/1: close east
        red     notice north/2: close south
        red     north/3 Map
        red     urgent north/4 Confession
      north:
        red     notice north/1: close east
        red     notice north/2: close south
        red     north/3 Map
        red     urgent north/4 Confession
        red     hq/1 Letter
        red     urgent hq/2 Knife
      south: no entries
      east: no entries
    """)
}

test "a letter of another color doesn't count against an urgent entry" with scenarios {
  expect_transcript("""
    > offices hq north south
    > register hq Letter
      hq        new -> red     hq/1 Letter
    > split hq
      minority: hq | majority: north south
      hq        red -> yellow  hq/1 Letter
    > settle
    > split north
      minority: hq | minority: north | minority: south
    > register north Map
      north     new -> red     north/1 Map
    > urgent north Confession
      north     new -> red     urgent north/2 Confession
    > urgent south Photograph
      south     new -> red     urgent south/1 Photograph
    > urgent hq Knife
      hq        new -> red     urgent hq/2 Knife
    > join
      majority: hq north south
    > settle
      hq        new -> red     north/1 Map
      hq        new -> red     urgent north/2 Confession
      hq        new -> red     urgent south/1 Photograph
      north     new -> yellow  hq/1 Letter
      north     new -> red     urgent hq/2 Knife
      north     new -> red     urgent south/1 Photograph
      south     new -> yellow  hq/1 Letter
      south     new -> red     urgent hq/2 Knife
      south     new -> red     north/1 Map
      south     new -> red     urgent north/2 Confession
      hq     yellow -> green   exhibit 1: hq/1 Letter
      hq        red -> green   exhibit 2: urgent hq/2 Knife
      hq        red -> green   exhibit 3: urgent south/1 Photograph
      hq        red -> green   exhibit 4: north/1 Map
      hq        red -> green   exhibit 5: urgent north/2 Confession
      north  yellow -> green   exhibit 1: hq/1 Letter
      north     red -> green   exhibit 2: urgent hq/2 Knife
      north     red -> green   exhibit 3: urgent south/1 Photograph
      north     red -> green   exhibit 4: north/1 Map
      north     red -> green   exhibit 5: urgent north/2 Confession
      south  yellow -> green   exhibit 1: hq/1 Letter
      south     red -> green   exhibit 2: urgent hq/2 Knife
      south     red -> green   exhibit 3: urgent south/1 Photograph
      south     red -> green   exhibit 4: north/1 Map
      south     red -> green   exhibit 5: urgent north/2 Confession
    """)
}
