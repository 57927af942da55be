// Opening and closing offices, and what their notices do to a majority.
import server/scenarios
import ../main { expect_mistake, expect_transcript }

test "once the hearings have closed, headquarters numbers entries on its own" with scenarios {
  expect_transcript("""
    > offices hq north south
    > register north Harbor logbook
      north     new -> red     north/1 Harbor logbook
    > close north at north
      north     new -> red     notice north/2: close north
    > close south at hq
      hq        new -> red     notice hq/1: close south
    > settle
      hq        new -> red     north/1 Harbor logbook
      hq        new -> red     notice north/2: close north
      north     new -> red     notice hq/1: close south
      south     new -> red     notice hq/1: close south
      hq        red -> green   notice hq/1: close south
      south     new -> red     north/1 Harbor logbook
      south     new -> red     notice north/2: close north
      hq        red -> green   exhibit 1: north/1 Harbor logbook
      hq        red -> green   notice north/2: close north
      north     red -> green   notice hq/1: close south
      south     red -> green   notice hq/1: close south
      north     red -> green   exhibit 1: north/1 Harbor logbook
      north     red -> green   notice north/2: close north
      south     red -> green   exhibit 1: north/1 Harbor logbook
      south     red -> green   notice north/2: close north
    > split hq
      majority: hq | minority: north south
    > register hq Survey map
      hq        new -> red     hq/2 Survey map
      hq        red -> green   exhibit 2: hq/2 Survey map
    > show
      majority: hq | minority: north south
      hq:
        green   notice hq/1: close south
        green   exhibit 1: north/1 Harbor logbook
        green   notice north/2: close north
        green   exhibit 2: hq/2 Survey map
        open: hq
      north:
        green   notice hq/1: close south
        green   exhibit 1: north/1 Harbor logbook
        green   notice north/2: close north
        open: hq
      south:
        green   notice hq/1: close south
        green   exhibit 1: north/1 Harbor logbook
        green   notice north/2: close north
        open: hq
    """)
}

test "a group goes by one member's green notices, even before its exchange" with scenarios {
  expect_transcript("""
    > offices a b c d e
    > close d at a
      a     new -> red     notice a/1: close d
    > close e at a
      a     new -> red     notice a/2: close e
    > step
      b     new -> red     notice a/1: close d
      b     new -> red     notice a/2: close e
      c     new -> red     notice a/1: close d
      c     new -> red     notice a/2: close e
      d     new -> red     notice a/1: close d
      d     new -> red     notice a/2: close e
      e     new -> red     notice a/1: close d
      e     new -> red     notice a/2: close e
    > step a
      a     red -> green   notice a/1: close d
      a     red -> green   notice a/2: close e
    > split a b
      majority: a b | minority: c d e
      c     red -> yellow  notice a/1: close d
      c     red -> yellow  notice a/2: close e
      d     red -> yellow  notice a/1: close d
      d     red -> yellow  notice a/2: close e
      e     red -> yellow  notice a/1: close d
      e     red -> yellow  notice a/2: close e
      b     red -> yellow  notice a/1: close d
      b     red -> yellow  notice a/2: close e
    > settle
      b  yellow -> green   notice a/1: close d
      b  yellow -> green   notice a/2: close e
    > register b Map
      b     new -> red     b/1 Map
    > register c Letter
      c     new -> red     c/1 Letter
    > settle
      a     new -> red     b/1 Map
      d     new -> red     c/1 Letter
      e     new -> red     c/1 Letter
      a     red -> green   exhibit 1: b/1 Map
      b     red -> green   exhibit 1: b/1 Map
    > show
      majority: a b | minority: c d e
      a:
        green   notice a/1: close d
        green   notice a/2: close e
        green   exhibit 1: b/1 Map
        open: a b c
      b:
        green   notice a/1: close d
        green   notice a/2: close e
        green   exhibit 1: b/1 Map
        open: a b c
      c:
        yellow  notice a/1: close d
        yellow  notice a/2: close e
        red     c/1 Letter
      d:
        yellow  notice a/1: close d
        yellow  notice a/2: close e
        red     c/1 Letter
      e:
        yellow  notice a/1: close d
        yellow  notice a/2: close e
        red     c/1 Letter
    """)
}

test "a notice that would cost the majority waits until another allows it" with scenarios {
  expect_transcript("""
    > offices a b c
    > split c
      majority: a b | minority: c
    > settle
    > close b at a
      a     new -> red     notice a/1: close b
    > register a Map
      a     new -> red     a/2 Map
    > settle
      b     new -> red     notice a/1: close b
      b     new -> red     a/2 Map
      a     red -> green   exhibit 1: a/2 Map
      b     red -> green   exhibit 1: a/2 Map
    > show
      majority: a b | minority: c
      a:
        green   exhibit 1: a/2 Map
        red     notice a/1: close b
      b:
        green   exhibit 1: a/2 Map
        red     notice a/1: close b
      c: no entries
    > close c at b
      b     new -> red     notice b/1: close c
    > settle
      a     new -> red     notice b/1: close c
      a     red -> green   notice b/1: close c
      a     red -> green   notice a/1: close b
      b     red -> green   notice b/1: close c
      b     red -> green   notice a/1: close b
    > split a
      majority: a | minority: b | minority: c
    > register a Letter
      a     new -> red     a/3 Letter
      a     red -> green   exhibit 2: a/3 Letter
    """)
}

test "a closed office's entries get numbers, and the last open office can't close" with scenarios {
  expect_transcript("""
    > offices hq north south
    > split north
      majority: hq south | minority: north
    > close hq at north
      north     new -> red     notice north/1: close hq
    > register north Logbook
      north     new -> red     north/2 Logbook
    > close north at hq
      hq        new -> red     notice hq/1: close north
    > settle
      south     new -> red     notice hq/1: close north
      hq        red -> green   notice hq/1: close north
      south     red -> green   notice hq/1: close north
    > register north Late letter
      north     new -> red     north/3 Late letter
    > join
      majority: hq north south
    > settle
      hq        new -> red     notice north/1: close hq
      hq        new -> red     north/2 Logbook
      hq        new -> red     north/3 Late letter
      north     new -> green   notice hq/1: close north
      south     new -> red     notice north/1: close hq
      south     new -> red     north/2 Logbook
      south     new -> red     north/3 Late letter
      hq        red -> green   notice north/1: close hq
      hq        red -> green   exhibit 1: north/2 Logbook
      hq        red -> green   exhibit 2: north/3 Late letter
      north     red -> green   notice north/1: close hq
      north     red -> green   exhibit 1: north/2 Logbook
      north     red -> green   exhibit 2: north/3 Late letter
      south     red -> green   notice north/1: close hq
      south     red -> green   exhibit 1: north/2 Logbook
      south     red -> green   exhibit 2: north/3 Late letter
    > close south at south
      south     new -> red     notice south/1: close south
    > settle
      hq        new -> red     notice south/1: close south
      north     new -> red     notice south/1: close south
    > show
      majority: hq north south
      hq:
        green   notice hq/1: close north
        green   notice north/1: close hq
        green   exhibit 1: north/2 Logbook
        green   exhibit 2: north/3 Late letter
        red     notice south/1: close south
        open: south
      north:
        green   notice hq/1: close north
        green   notice north/1: close hq
        green   exhibit 1: north/2 Logbook
        green   exhibit 2: north/3 Late letter
        red     notice south/1: close south
        open: south
      south:
        green   notice hq/1: close north
        green   notice north/1: close hq
        green   exhibit 1: north/2 Logbook
        green   exhibit 2: north/3 Late letter
        red     notice south/1: close south
        open: south
    """)
}

test "a yellow notice with a place can make a group a minority" with scenarios {
  expect_transcript("""
    > offices a b c
    > split c
      majority: a b | minority: c
    > settle
    > close c at a
      a     new -> red     notice a/1: close c
    > step b
      b     new -> red     notice a/1: close c
    > split b c
      minority: a | minority: b c
      a     red -> yellow  notice a/1: close c
      b     red -> yellow  notice a/1: close c
    > settle
      c     new -> yellow  notice a/1: close c
    > register c Letter
      c     new -> red     c/1 Letter
    > settle
      b     new -> red     c/1 Letter
    > join
      majority: a b c
    > settle
      a     new -> red     c/1 Letter
      a  yellow -> green   notice a/1: close c
      a     red -> green   exhibit 1: c/1 Letter
      b  yellow -> green   notice a/1: close c
      b     red -> green   exhibit 1: c/1 Letter
      c  yellow -> green   notice a/1: close c
      c     red -> green   exhibit 1: c/1 Letter
    """)
}

test "a closing in any other form is refused" with scenarios {
  message = "expected: close NAME at OFFICE"
  expect_mistake("offices hq north\nclose hq north\n", 2, message, printed: "> offices hq north\n")
}

test "a new office learns the exhibits, and counts once its notice is green" with scenarios {
  expect_transcript("""
    > offices hq
    > register hq Map
      hq     new -> red     hq/1 Map
      hq     red -> green   exhibit 1: hq/1 Map
    > open eastgate at hq
      majority: hq eastgate
      hq           new -> red     notice hq/2: open eastgate
    > register eastgate Letter
      eastgate     new -> red     eastgate/1 Letter
    > settle
      hq           new -> red     eastgate/1 Letter
      eastgate     new -> green   exhibit 1: hq/1 Map
      eastgate     new -> red     notice hq/2: open eastgate
      hq           red -> green   notice hq/2: open eastgate
      hq           red -> green   exhibit 2: eastgate/1 Letter
      eastgate     red -> green   notice hq/2: open eastgate
      eastgate     red -> green   exhibit 2: eastgate/1 Letter
    > split hq
      minority: hq | minority: eastgate
    > register hq Invoice
      hq           new -> red     hq/3 Invoice
    > show
      minority: hq | minority: eastgate
      hq:
        green   exhibit 1: hq/1 Map
        green   notice hq/2: open eastgate
        green   exhibit 2: eastgate/1 Letter
        red     hq/3 Invoice
        open: hq eastgate
      eastgate:
        green   exhibit 1: hq/1 Map
        green   notice hq/2: open eastgate
        green   exhibit 2: eastgate/1 Letter
        open: hq eastgate
    """)
}

test "a closed office's name can't be used again" with scenarios {
  printed = """
    > offices hq north
    > close north at hq
      hq        new -> red     notice hq/1: close north
    > settle
      north     new -> red     notice hq/1: close north
      hq        red -> green   notice hq/1: close north
      north     red -> green   notice hq/1: close north

    """
  input = "offices hq north\nclose north at hq\nsettle\nopen north at hq\nshow\n"
  expect_mistake(input, 4, "two offices are named north", printed: printed)
}

test "an opening interrupts its group, and waits while the new office is away" with scenarios {
  expect_transcript("""
    > offices a b
    > close b at a
      a     new -> red     notice a/1: close b
    > open Köln at a
      majority: a b Köln
      a        red -> yellow  notice a/1: close b
      a        new -> red     notice a/2: open Köln
    > split Köln
      majority: a b | minority: Köln
    > settle
      b        new -> yellow  notice a/1: close b
      b        new -> red     notice a/2: open Köln
      a     yellow -> green   notice a/1: close b
      b     yellow -> green   notice a/1: close b
    > split a Köln
      majority: a Köln | minority: b
    > settle
      Köln     new -> green   notice a/1: close b
      Köln     new -> red     notice a/2: open Köln
      a        red -> green   notice a/2: open Köln
      Köln     red -> green   notice a/2: open Köln
    """)
}

test "a hearing that leaves before its closing is green stops all numbering" with scenarios {
  expect_transcript("""
    > offices hq
    > open east at hq
      majority: hq east
      hq       new -> red     notice hq/1: open east
    > settle
      east     new -> red     notice hq/1: open east
      hq       red -> green   notice hq/1: open east
      east     red -> green   notice hq/1: open east
    > close east at hq
      hq       new -> red     notice hq/2: close east
    > step
      east     new -> red     notice hq/2: close east
    > split east
      minority: hq | minority: east
      hq       red -> yellow  notice hq/2: close east
      east     red -> yellow  notice hq/2: close east
    > register hq Map
      hq       new -> red     hq/3 Map
    > settle
    > show
      minority: hq | minority: east
      hq:
        green   notice hq/1: open east
        yellow  notice hq/2: close east
        red     hq/3 Map
        open: hq east
      east:
        green   notice hq/1: open east
        yellow  notice hq/2: close east
        open: hq east
    > join
      majority: hq east
    > settle
      east     new -> red     hq/3 Map
      hq    yellow -> green   notice hq/2: close east
      hq       red -> green   exhibit 1: hq/3 Map
      east  yellow -> green   notice hq/2: close east
      east     red -> green   exhibit 1: hq/3 Map
    """)
}

test "a closing that has waited takes effect once another office opens" with scenarios {
  expect_transcript("""
    > offices hq
    > close hq at hq
      hq     new -> red     notice hq/1: close hq
    > register hq Map
      hq     new -> red     hq/2 Map
      hq     red -> green   exhibit 1: hq/2 Map
    > open east at hq
      majority: hq east
      hq       new -> red     notice hq/3: open east
    > settle
      east     new -> green   exhibit 1: hq/2 Map
      east     new -> red     notice hq/1: close hq
      east     new -> red     notice hq/3: open east
      hq       red -> green   notice hq/3: open east
      hq       red -> green   notice hq/1: close hq
      east     red -> green   notice hq/3: open east
      east     red -> green   notice hq/1: close hq
    > split east
      minority: hq | majority: east
    > register hq Receipt
      hq       new -> red     hq/4 Receipt
    > register east Letter
      east     new -> red     east/1 Letter
      east     red -> green   exhibit 2: east/1 Letter
    > show
      minority: hq | majority: east
      hq:
        green   exhibit 1: hq/2 Map
        green   notice hq/3: open east
        green   notice hq/1: close hq
        red     hq/4 Receipt
        open: east
      east:
        green   exhibit 1: hq/2 Map
        green   notice hq/3: open east
        green   notice hq/1: close hq
        green   exhibit 2: east/1 Letter
        open: east
    """)
}
