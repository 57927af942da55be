// How entries turn red, yellow and green as the connections change.
import server/scenarios
import ../main { expect_mistake, expect_transcript }

test "a new majority places a yellow entry before an older red one" with scenarios {
  expect_transcript("""
    > offices a b c
    > split a
      minority: a | majority: b c
    > register a Older
      a     new -> red     a/1 Older
    > settle
    > register b Newer
      b     new -> red     b/1 Newer
    > split c
      minority: a | minority: b | minority: c
      b     red -> yellow  b/1 Newer
    > join a b
      majority: a b | minority: c
    > settle
      a     new -> yellow  b/1 Newer
      b     new -> red     a/1 Older
      a  yellow -> green   exhibit 1: b/1 Newer
      a     red -> green   exhibit 2: a/1 Older
      b  yellow -> green   exhibit 1: b/1 Newer
      b     red -> green   exhibit 2: a/1 Older
    """)
}

test "an entry that's green out of reach keeps its number in the next majority" with scenarios {
  expect_transcript("""
    > offices a b c
    > register a Map
      a     new -> red     a/1 Map
    > register b Log
      b     new -> red     b/1 Log
    > step b c
      b     new -> red     a/1 Map
      c     new -> red     a/1 Map
    > step a
      a     new -> red     b/1 Log
      a     red -> green   exhibit 1: a/1 Map
    > split a
      minority: a | majority: b c
      b     red -> yellow  a/1 Map
      c     red -> yellow  a/1 Map
      a     red -> yellow  b/1 Log
    > settle
      c     new -> red     b/1 Log
      b  yellow -> green   exhibit 1: a/1 Map
      b     red -> green   exhibit 2: b/1 Log
      c  yellow -> green   exhibit 1: a/1 Map
      c     red -> green   exhibit 2: b/1 Log
    """)
}

test "half of the offices learn an exhibit from each other, but number nothing" with scenarios {
  expect_transcript("""
    > offices a b c d
    > split d
      majority: a b c | minority: d
    > register a Map
      a     new -> red     a/1 Map
    > settle
      b     new -> red     a/1 Map
      c     new -> red     a/1 Map
      a     red -> green   exhibit 1: a/1 Map
      b     red -> green   exhibit 1: a/1 Map
      c     red -> green   exhibit 1: a/1 Map
    > split c d
      minority: a b | minority: c d
    > register d Log
      d     new -> red     d/1 Log
    > settle
      c     new -> red     d/1 Log
      d     new -> green   exhibit 1: a/1 Map
    > show
      minority: a b | minority: c d
      a:
        green   exhibit 1: a/1 Map
      b:
        green   exhibit 1: a/1 Map
      c:
        green   exhibit 1: a/1 Map
        red     d/1 Log
      d:
        green   exhibit 1: a/1 Map
        red     d/1 Log
    """)
}

test "two entries with one title are two exhibits" with scenarios {
  expect_transcript("""
    > offices hq
    > register hq Map
      hq     new -> red     hq/1 Map
      hq     red -> green   exhibit 1: hq/1 Map
    > register hq Map
      hq     new -> red     hq/2 Map
      hq     red -> green   exhibit 2: hq/2 Map
    """)
}

test "a place is final once every member has stepped, and `settle` takes no offices"
    with scenarios {
  input = """
    offices hq north south
    register hq Map
    join north
    split south north hq
    step hq north
    step hq north
    step south
    step hq
    settle north
    show

    """
  printed = """
    > offices hq north south
    > register hq Map
      hq        new -> red     hq/1 Map
    > join north
      majority: hq north south
    > split south north hq
      majority: hq north south
    > step hq north
      north     new -> red     hq/1 Map
    > step hq north
    > step south
      south     new -> red     hq/1 Map
    > step hq
      hq        red -> green   exhibit 1: hq/1 Map

    """
  expect_mistake(input, 9, "nothing may follow settle", printed: printed)
}
