// How a transcript is laid out, and that its changes of color add up to what `show` prints.
import random
import server/scenarios { CommandResult, run_command }
import ../main { expect_transcript, with_tool }

test "the columns line up by characters, and not by bytes" with scenarios {
  expect_transcript("""
    > offices Zürich hq
    > register hq Map
      hq         new -> red     hq/1 Map
    > settle
      Zürich     new -> red     hq/1 Map
      Zürich     red -> green   exhibit 1: hq/1 Map
      hq         red -> green   exhibit 1: hq/1 Map
    """)
}

test "a title can't control the terminal" with scenarios {
  with_tool(() => {
    expect run_command("", input: "offices hq\nregister hq Map\u{1b}[2J\nshow\n") == CommandResult {
      stdout: """
        > offices hq
        > register hq Map\u{fffd}[2J
          hq     new -> red     hq/1 Map\u{fffd}[2J
          hq     red -> green   exhibit 1: hq/1 Map\u{fffd}[2J
        > show
          majority: hq
          hq:
            green   exhibit 1: hq/1 Map\u{fffd}[2J

        """,
    }
  })
}

// Makes up a script that begins with offices a to d, and shows the lists after every command.
fn watched_script(seed: u32, has_notices: Bool, has_urgent: Bool) -> Text {
  var rng = random.new(seed), text = "offices a b c d\n"
  var offices: List<Text> = ["a", "b", "c", "d"]
  for line in 0..40 {
    names = rng.sample(offices, 1 + rng.below(offices.size))
    text.add(match rng.below(if has_notices { 12 } else { 10 }) {
      0 if has_urgent => "urgent {names[0]} Title{line}"
      0..=2 => "register {names[0]} Title{line}"
      3 => "split {names.join(" ")}"
      4 => "join {names.join(" ")}"
      5 => "settle"
      10 => "close {names[names.size - 1]} at {names[0]}"
      11 => {
        offices.push("new{line}")
        "open new{line} at {names[0]}"
      }
      else => "step {names.join(" ")}"
    })

    text.add("\nshow\n")
  }

  text
}

// Each office's entries, as in "a/1 Map", with their colors, as in "red" or "green exhibit 1:".
type Lists = Map<(Text, Text), Text>

// Takes "COLOR [exhibit N:] [urgent] OFFICE/N TITLE" or "COLOR notice ..." apart, into the entry
// and the rest.
fn entry_and_color(words: [Text]) -> (Text, Text) {
  start = if words[1] == "exhibit" { 3 } else { 1 }
  (words[start..].join(" "), words[..start].join(" "))
}

// The notices that are green at the office, as in "close a".
fn green_notices(office: Str, lists: Lists) -> List<Text> {
  lists.filter_map((key, color) => if key.0 == office and color == "green" {
    copy (try key.1.cut_text(": ").1)
  } else {
    none
  })
}

// The first four of the offices were on the `offices` line.
fn open_at(office: Str, lists: Lists, offices: [Text]) -> List<Text> {
  notices = green_notices(office, lists)
  offices.filter(
    name => (offices[..4].has(name) or notices.has("open {name}"))
      and not notices.has("close {name}")
  )
}

test "the printed changes add up to what `show` prints" (
  seed: u32,
  has_notices: Bool,
  has_urgent: Bool,
) with scenarios {
  var transcript = ""
  with_tool(() => {
    transcript = run_command("", input: watched_script(seed, has_notices, has_urgent)).stdout
  })

  var followed = Lists(), show_count = 0, offices: List<Text> = ["a", "b", "c", "d"]
  for block in transcript.split_text("\n> ") {
    lines: List<List<Text>> = block.lines().map(line => line.words().map(word => copy word))
    var shown = Lists(), heading = "", listed = Set<Text>()
    if lines[0] is ["open", name, ..] { offices.push(name) }
    for words in lines[1..] {
      match words {
        [office, from, "->", ..] => {
          (entry, color) = entry_and_color(words[3..])
          expect from == (followed.get((office, entry)) else "new") and from != words[3]
          followed[(office, entry)] = color
        }
        ["red" | "yellow" | "green", ..] => {
          (entry, color) = entry_and_color(words)
          expect shown.put((heading, entry), color) is none
        }
        ["open:", ..] =>
          expect words[1..] == open_at(heading, shown, offices) and listed.add(heading)
        else => heading = words[0].trim_suffix(":")
      }
    }

    if lines[0] == ["show"] {
      expect shown == followed
      expect listed == Set.of(offices.filter(office => not green_notices(office, shown).is_empty()))
      show_count += 1
    }
  }

  expect show_count == 40
}
