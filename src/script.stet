// Reads the lines of a script. The first names the offices, and each of the others is a command.
import printf
import system
import ./office_id { OfficeId }

pub type Command =
  | register(OfficeId, Text)
  | urgent(OfficeId, Text)
  | open(Text, at: OfficeId)
  | close(OfficeId, at: OfficeId)
  | split(List<OfficeId>)
  | join(List<OfficeId>)
  | step(List<OfficeId>)
  | settle
  | show

pub data Mistake { message: Text }

Mistake is Shown {
  fn text(self) -> LogLine { system.unquoted_line(@message) }
}

// The offices' names. An office's id is its position here.
pub type Roster { names: Set<Text> }
  claim every name in @names { is_good_name(name) }

spec fn is_good_name(name: Str) -> Bool {
  not name.starts_with("#")
    and not name.chars.remaining().any(c => c.is_unsafe_to_print())
    and not name.chars.remaining().any(c => looks_blank(c))
}

// These don't separate words, but they show as a space or as nothing.
fn looks_blank(c: Char) -> Bool {
  c is '\u{a0}' | '\u{1680}' | '\u{2000}'..='\u{200b}' | '\u{202f}' | '\u{205f}' | '\u{2060}'
    | '\u{3000}' | '\u{feff}'
}

// The output has its control characters replaced, and still tells any two offices apart.
pub proof fn names_print_apart(roster: Roster, a: OfficeId, b: OfficeId) {
  require a < b < roster.size()

  claim printf.replace_control_chars(roster.name(a)) != printf.replace_control_chars(roster.name(b))
}

// An editor may begin a new line at each of these, though a script doesn't.
fn is_line_separator(c: Char) -> Bool { c is '\u{85}' | '\u{2028}' | '\u{2029}' }

// An editor would show anything that follows a carriage return on a later line too.
spec fn is_one_line(line: Str) -> Bool {
  not line.chars.remaining().any(c => is_line_separator(c))
    and every at, byte in line.bytes { byte.is_space() or not line.bytes[..at].has('\r') }
}

// Returns a line's words, or none if it's blank or a comment.
pub fn words_of(line: [u8]) -> List<Text>? {
  claim succeeds == (line.utf8() is some(decoded) and is_one_line(decoded))

  text = line.utf8() else fail Mistake { message: "the line isn't UTF-8" }
  if line.trim_end().has('\r') or text.chars.any(c => is_line_separator(c)) {
    fail Mistake { message: "a line must end with LF or CRLF" }
  }

  words: List<Text> = text.words().map(word => copy word)
  first = try words.first()
  if first.starts_with("#") { none } else { words }
}

fn check_new_name(names: Set<Text>, name: Str) {
  if name.starts_with("#") {
    fail Mistake { message: "an office's name can't begin with #" }
  }

  if name.chars.any(c => c.is_unsafe_to_print()) {
    fail Mistake { message: "an office's name can't have a control character" }
  }

  if name.chars.any(c => looks_blank(c)) {
    fail Mistake { message: "an office's name can't have a blank character" }
  }

  if names.has(name) { fail Mistake { message: "two offices are named {name}" } }
}

pub fn Roster.parse(words: [Text]) -> Roster {
  // Any good names are accepted, if they differ, and the offices are just those, in that order.
  claim succeeds
    == (words.size > 1
      and words[0] == "offices"
      and every at in 1..words.size { is_good_name(words[at]) and not words[1..at].has(words[at]) })
  claim if succeeds { result.names.keys() == words[1..] }

  ["offices", _, ..] = words else fail Mistake { message: "a script begins with: offices NAME..." }
  var names = Set<Text>()
  for name in words[1..] {
    check_new_name(names, name)
    names.add(name)
  }

  Roster { names }
}

pub spec fn Roster.can_add(self, name: Str) -> Bool { is_good_name(name) and not @names.has(name) }

pub fn Roster.add(edit self, name: Str) {
  proved require @can_add(name)
  claim @names.keys() == (old @names).keys() + [name]

  @names.add(name)
}

pub fn Roster.size(self) -> Size { @names.size }

pub fn Roster.name(self, id: OfficeId) -> Str { @names.key_at(id) }

fn Roster.id(self, name: Str) -> OfficeId {
  @names.position(name) else fail Mistake { message: "there's no office named {name}" }
}

// No names means all the offices.
fn Roster.ids(self, names: [Text]) -> List<OfficeId> {
  if names.is_empty() {
    List.filled_by(@names.size, id => id)
  } else {
    names.map(name => @id(name))
  }
}

pub fn Roster.parse_command(self, words: [Text]) -> Command {
  // What looks like a comment is never read as part of a command, except in a title.
  claim if succeeds {
    before_title = if result is :register(_, _) | :urgent(_, _) { words[..2] } else { words }
    every word in before_title { not word.starts_with("#") }
  }

  // A new office's name is refused just if it would be on the `offices` line.
  claim if words is ["open", name, "at", office] {
    succeeds == (@can_add(name) and @names.has(office))
  }

  claim if succeeds and result is :open(name, _) { name == words[1] and @can_add(name) }

  match words {
    ["register", name, _, ..] => :register(@id(name), words[2..].join(" "))
    ["register", ..] => fail Mistake { message: "expected: register OFFICE TITLE" }
    ["urgent", name, _, ..] => :urgent(@id(name), words[2..].join(" "))
    ["urgent", ..] => fail Mistake { message: "expected: urgent OFFICE TITLE" }
    ["open", name, "at", office] => {
      check_new_name(@names, name)
      :open(name, @id(office))
    }
    ["open", ..] => fail Mistake { message: "expected: open NAME at OFFICE" }
    ["close", name, "at", office] => :close(@id(name), @id(office))
    ["close", ..] => fail Mistake { message: "expected: close NAME at OFFICE" }
    ["split"] => fail Mistake { message: "expected: split OFFICE..." }
    ["split", ..] => :split(@ids(words[1..]))
    ["join", ..] => :join(@ids(words[1..]))
    ["step", ..] => :step(@ids(words[1..]))
    ["settle"] => :settle
    ["show"] => :show
    ["settle" | "show", ..] => fail Mistake { message: "nothing may follow {words[0]}" }
    ["offices", ..] => fail Mistake { message: "the offices have been named already" }
    else => fail Mistake {
      message: "expected register, urgent, open, close, split, join, step, settle or show",
    }
  }
}
