import ./model

fn roster(line: Str) -> Roster { Roster.parse(words_of(line) else []) }

fn command(line: Str) -> Command {
  roster("offices hq north south").parse_command(words_of(line) else [])
}

fn mistake(line: Str) -> Text {
  _ = command(line) catch e { return e.message }
  "accepted"
}

test command {
  "register north  Letter\t#4 " => :register(1, "Letter #4")
  "urgent south Knife  #2"      => :urgent(2, "Knife #2")
  "open at at south"            => :open("at", 2)
  "close north at hq"           => :close(1, 0)
  "split south hq"              => :split([2, 0])
  "join north"                  => :join([1])
  "join"                        => :join([0, 1, 2])
  "step south"                  => :step([2])
  "step"                        => :step([0, 1, 2])
  "settle"                      => :settle
  "  show"                      => :show
}

test mistake {
  "register hq"           => "expected: register OFFICE TITLE"
  "register east Map"     => "there's no office named east"
  "urgent"                => "expected: urgent OFFICE TITLE"
  "urgent east"           => "expected: urgent OFFICE TITLE"
  "urgent east Knife"     => "there's no office named east"
  "open east"             => "expected: open NAME at OFFICE"
  "open #east in hq"      => "expected: open NAME at OFFICE"
  "open east at hq # new" => "expected: open NAME at OFFICE"
  "open #east at west"    => "an office's name can't begin with #"
  "open e\u{1} at west"   => "an office's name can't have a control character"
  "open e\u{a0} at west"  => "an office's name can't have a blank character"
  "close hq\u{a0} at hq"  => "there's no office named hq\u{a0}"
  "open north at west"    => "two offices are named north"
  "open east at east"     => "there's no office named east"
  "close hq north"        => "expected: close NAME at OFFICE"
  "close east in west"    => "expected: close NAME at OFFICE"
  "close hq at north now" => "expected: close NAME at OFFICE"
  "close east at west"    => "there's no office named east"
  "close hq at west"      => "there's no office named west"
  "split"                 => "expected: split OFFICE..."
  "join hq HQ"            => "there's no office named HQ"
  "split hq # alone"      => "there's no office named #"
  "settle hq"             => "nothing may follow settle"
  "offices east"          => "the offices have been named already"
  "dance"                 => "expected register, urgent, open, close, split, join, step, settle or show"
}

fn roster_mistake(line: Str) -> Text {
  _ = roster(line) catch e { return e.message }
  "accepted"
}

// The first mistake from the left is reported, and within one name, # comes first and a blank last.
test roster_mistake {
  "offices #a b\u{1}"          => "an office's name can't begin with #"
  "offices b\u{1} #a"          => "an office's name can't have a control character"
  "offices #\u{1}"             => "an office's name can't begin with #"
  "offices \u{1}#"             => "an office's name can't have a control character"
  "offices a a #b c\u{1}"      => "two offices are named a"
  "offices a #b a"             => "an office's name can't begin with #"
  "offices a b\u{1} a"         => "an office's name can't have a control character"
  "offices #\u{a0}"            => "an office's name can't begin with #"
  "offices \u{a0}\u{1}"        => "an office's name can't have a control character"
  "offices \u{feff}a #b"       => "an office's name can't have a blank character"
  "offices a a \u{a0}"         => "two offices are named a"
  "offices a b c\u{a0}# three" => "an office's name can't have a blank character"
  "offices c# a a\u{200d}"     => "accepted"
  "offices \u{e9} e\u{301}"    => "accepted"
}

// The code points that make a line have this mistake, when they're put between `before` and
// `after`.
fn refused_as(message: Str, before: Str, after: Str, mistake_in: fn(Str) -> Text) -> List<Int> {
  var refused = List<Int>()
  for code in 0..=0xffff {
    c = Char.of(u32(code)) else continue
    if mistake_in("{before}{c}{after}") == message { refused.push(code) }
  }

  refused
}

test "just the blank characters are refused as such, wherever a name is new" {
  message = "an office's name can't have a blank character"
  expect refused_as(message, "offices hq ", "", roster_mistake) == model.blank_codes()
  expect refused_as(message, "open a", "z at hq", mistake) == model.blank_codes()
}

test "blank lines and comments have no words" {
  expect words_of(each("", " \t", "# show", "  #show")) is none
}

test "only white space may follow a carriage return" {
  expect words_of(each("show\r", "show\r\r", "show \r \t\u{c}\r")) == ["show"]
  expect words_of(each("\r", "# show\r ")) is none
  expect words_of(
    each("\rshow", "# show\r#", "show\r \r.\r", "show\r\u{b}", "show\r\u{a0}")
  ) fails Mistake { message: "a line must end with LF or CRLF" }
}

test "just a carriage return and the separators would end a line, wherever they are" {
  message = "a line must end with LF or CRLF"
  before = each("", "# A comment", "register hq Knife", "open east")
  expect refused_as(message, before, "show", mistake) == [0xd, 0x85, 0x2028, 0x2029]
  expect refused_as(message, before, "", mistake) == [0x85, 0x2028, 0x2029]
}

expect words_of([0xc2, 0x85, 0xff]) fails Mistake { message: "the line isn't UTF-8" }
expect words_of([0xff]) fails Mistake { message: "the line isn't UTF-8" }
expect words_of(['\r', 'a', 0xff]) fails Mistake { message: "the line isn't UTF-8" }
expect roster("offices hq north").name(1) == "north"
expect roster("offices hq north hq") fails Mistake { message: "two offices are named hq" }
expect roster("offices") fails Mistake { message: "a script begins with: offices NAME..." }
expect roster("split hq") fails Mistake { message: "a script begins with: offices NAME..." }
