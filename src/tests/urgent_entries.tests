// How urgent entries are marked, and which entries they go ahead of.
import server/scenarios
import ../main { expect_mistake, expect_transcript }

test "an urgent entry is marked in every color, and a title marks nothing" with scenarios {
  expect_transcript("""
    > offices hq north
    > urgent hq Confession #2
      hq        new -> red     urgent hq/1 Confession #2
    > register hq urgent letter
      hq        new -> red     hq/2 urgent letter
    > split north
      minority: hq | minority: north
      hq        red -> yellow  urgent hq/1 Confession #2
      hq        red -> yellow  hq/2 urgent letter
    > show
      minority: hq | minority: north
      hq:
        yellow  urgent hq/1 Confession #2
        yellow  hq/2 urgent letter
      north: no entries
    > join
      majority: hq north
    > settle
      north     new -> yellow  urgent hq/1 Confession #2
      north     new -> yellow  hq/2 urgent letter
      hq     yellow -> green   exhibit 1: urgent hq/1 Confession #2
      hq     yellow -> green   exhibit 2: hq/2 urgent letter
      north  yellow -> green   exhibit 1: urgent hq/1 Confession #2
      north  yellow -> green   exhibit 2: hq/2 urgent letter
    """)
}

test "in a majority that's ordering, an urgent entry takes the next place" with scenarios {
  expect_transcript("""
    > offices hq north
    > register hq Receipt
      hq        new -> red     hq/1 Receipt
    > urgent north Confession
      north     new -> red     urgent north/1 Confession
    > step hq
      hq        new -> red     urgent north/1 Confession
    > show
      majority: hq north
      hq:
        red     hq/1 Receipt
        red     urgent north/1 Confession
      north:
        red     urgent north/1 Confession
    > settle
      north     new -> red     hq/1 Receipt
      hq        red -> green   exhibit 1: hq/1 Receipt
      hq        red -> green   exhibit 2: urgent north/1 Confession
      north     red -> green   exhibit 1: hq/1 Receipt
      north     red -> green   exhibit 2: urgent north/1 Confession
    """)
}

test "an urgent entry needs a title" with scenarios {
  printed = """
    > offices hq
    > urgent hq Knife
      hq     new -> red     urgent hq/1 Knife
      hq     red -> green   exhibit 1: urgent hq/1 Knife

    """
  input = "offices hq\nurgent hq Knife\nurgent hq\nshow\n"
  expect_mistake(input, 3, "expected: urgent OFFICE TITLE", printed: printed)
}

test "an urgent entry goes ahead of the ordinary ones that were waiting" with scenarios {
  expect_transcript("""
    > offices hq north
    > split north
      minority: hq | minority: north
    > register hq Routine letter
      hq        new -> red     hq/1 Routine letter
    > register hq Receipt
      hq        new -> red     hq/2 Receipt
    > urgent north Signed confession
      north     new -> red     urgent north/1 Signed confession
    > join
      majority: hq north
    > settle
      hq        new -> red     urgent north/1 Signed confession
      north     new -> red     hq/1 Routine letter
      north     new -> red     hq/2 Receipt
      hq        red -> green   exhibit 1: urgent north/1 Signed confession
      hq        red -> green   exhibit 2: hq/1 Routine letter
      hq        red -> green   exhibit 3: hq/2 Receipt
      north     red -> green   exhibit 1: urgent north/1 Signed confession
      north     red -> green   exhibit 2: hq/1 Routine letter
      north     red -> green   exhibit 3: hq/2 Receipt
    """)
}

test "urgent entries that tie go in the order that the leader heard of them" with scenarios {
  expect_transcript("""
    > offices hq north south
    > split north
      majority: hq south | minority: north
    > split south
      minority: hq | minority: north | minority: south
    > register hq Receipt
      hq        new -> red     hq/1 Receipt
    > urgent south Knife
      south     new -> red     urgent south/1 Knife
    > urgent north Confession
      north     new -> red     urgent north/1 Confession
    > urgent north Photograph
      north     new -> red     urgent north/2 Photograph
    > register north Timetable
      north     new -> red     north/3 Timetable
    > join
      majority: hq north south
    > settle
      hq        new -> red     urgent north/1 Confession
      hq        new -> red     urgent north/2 Photograph
      hq        new -> red     north/3 Timetable
      hq        new -> red     urgent south/1 Knife
      north     new -> red     hq/1 Receipt
      north     new -> red     urgent south/1 Knife
      south     new -> red     hq/1 Receipt
      south     new -> red     urgent north/1 Confession
      south     new -> red     urgent north/2 Photograph
      south     new -> red     north/3 Timetable
      hq        red -> green   exhibit 1: urgent north/1 Confession
      hq        red -> green   exhibit 2: urgent north/2 Photograph
      hq        red -> green   exhibit 3: urgent south/1 Knife
      hq        red -> green   exhibit 4: hq/1 Receipt
      hq        red -> green   exhibit 5: north/3 Timetable
      north     red -> green   exhibit 1: urgent north/1 Confession
      north     red -> green   exhibit 2: urgent north/2 Photograph
      north     red -> green   exhibit 3: urgent south/1 Knife
      north     red -> green   exhibit 4: hq/1 Receipt
      north     red -> green   exhibit 5: north/3 Timetable
      south     red -> green   exhibit 1: urgent north/1 Confession
      south     red -> green   exhibit 2: urgent north/2 Photograph
      south     red -> green   exhibit 3: urgent south/1 Knife
      south     red -> green   exhibit 4: hq/1 Receipt
      south     red -> green   exhibit 5: north/3 Timetable
    """)
}

test "show lists an urgent entry first in a minority too" with scenarios {
  expect_transcript("""
    > offices hq north south east
    > split hq north
      minority: hq north | minority: south east
    > settle
    > register hq Receipt
      hq        new -> red     hq/1 Receipt
    > urgent north Confession
      north     new -> red     urgent north/1 Confession
    > settle
      hq        new -> red     urgent north/1 Confession
      north     new -> red     hq/1 Receipt
    > show
      minority: hq north | minority: south east
      hq:
        red     urgent north/1 Confession
        red     hq/1 Receipt
      north:
        red     urgent north/1 Confession
        red     hq/1 Receipt
      south: no entries
      east: no entries
    """)
}

test "a closed office's urgent entry goes ahead of a notice" with scenarios {
  expect_transcript("""
    > offices hq north south
    > close south at hq
      hq        new -> red     notice hq/1: close south
    > settle
      north     new -> red     notice hq/1: close south
      south     new -> red     notice hq/1: close south
      hq        red -> green   notice hq/1: close south
      north     red -> green   notice hq/1: close south
      south     red -> green   notice hq/1: close south
    > split north
      minority: hq south | minority: north
    > split south
      minority: hq | minority: north | minority: south
    > close north at hq
      hq        new -> red     notice hq/2: close north
    > urgent south Late statement
      south     new -> red     urgent south/1 Late statement
    > join
      majority: hq north south
    > settle
      hq        new -> red     urgent south/1 Late statement
      north     new -> red     notice hq/2: close north
      north     new -> red     urgent south/1 Late statement
      south     new -> red     notice hq/2: close north
      hq        red -> green   exhibit 1: urgent south/1 Late statement
      hq        red -> green   notice hq/2: close north
      north     red -> green   exhibit 1: urgent south/1 Late statement
      north     red -> green   notice hq/2: close north
      south     red -> green   exhibit 1: urgent south/1 Late statement
      south     red -> green   notice hq/2: close north
    > show
      majority: hq north south
      hq:
        green   notice hq/1: close south
        green   exhibit 1: urgent south/1 Late statement
        green   notice hq/2: close north
        open: hq
      north:
        green   notice hq/1: close south
        green   exhibit 1: urgent south/1 Late statement
        green   notice hq/2: close north
        open: hq
      south:
        green   notice hq/1: close south
        green   exhibit 1: urgent south/1 Late statement
        green   notice hq/2: close north
        open: hq
    """)
}

test "an urgent entry takes its office's earlier entry to the front with it" with scenarios {
  expect_transcript("""
    > offices hq north
    > split north
      minority: hq | minority: north
    > register hq Receipt
      hq        new -> red     hq/1 Receipt
    > register north Map
      north     new -> red     north/1 Map
    > urgent north Confession
      north     new -> red     urgent north/2 Confession
    > join
      majority: hq north
    > settle
      hq        new -> red     north/1 Map
      hq        new -> red     urgent north/2 Confession
      north     new -> red     hq/1 Receipt
      hq        red -> green   exhibit 1: north/1 Map
      hq        red -> green   exhibit 2: urgent north/2 Confession
      hq        red -> green   exhibit 3: hq/1 Receipt
      north     red -> green   exhibit 1: north/1 Map
      north     red -> green   exhibit 2: urgent north/2 Confession
      north     red -> green   exhibit 3: hq/1 Receipt
    """)
}

test "an urgent entry doesn't wait behind the letters that another one takes along" with scenarios {
  expect_transcript("""
    > offices hq north
    > split north
      minority: hq | minority: north
    > register hq Letter
      hq        new -> red     hq/1 Letter
    > register hq Receipt
      hq        new -> red     hq/2 Receipt
    > urgent hq Knife
      hq        new -> red     urgent hq/3 Knife
    > urgent north Confession
      north     new -> red     urgent north/1 Confession
    > join
      majority: hq north
    > settle
      hq        new -> red     urgent north/1 Confession
      north     new -> red     hq/1 Letter
      north     new -> red     hq/2 Receipt
      north     new -> red     urgent hq/3 Knife
      hq        red -> green   exhibit 1: urgent north/1 Confession
      hq        red -> green   exhibit 2: hq/1 Letter
      hq        red -> green   exhibit 3: hq/2 Receipt
      hq        red -> green   exhibit 4: urgent hq/3 Knife
      north     red -> green   exhibit 1: urgent north/1 Confession
      north     red -> green   exhibit 2: hq/1 Letter
      north     red -> green   exhibit 3: hq/2 Receipt
      north     red -> green   exhibit 4: urgent hq/3 Knife
    """)
}

test "urgent entries go by the letters still ahead of them, which are counted afresh"
    with scenarios {
  expect_transcript("""
    > offices hq north south
    > split north
      majority: hq south | minority: north
    > split south
      minority: hq | minority: north | minority: south
    > register hq Letter
      hq        new -> red     hq/1 Letter
    > register hq Receipt
      hq        new -> red     hq/2 Receipt
    > register hq Invoice
      hq        new -> red     hq/3 Invoice
    > urgent hq Knife
      hq        new -> red     urgent hq/4 Knife
    > register hq Diary
      hq        new -> red     hq/5 Diary
    > register south Ticket
      south     new -> red     south/1 Ticket
    > register south Timetable
      south     new -> red     south/2 Timetable
    > urgent south Photograph
      south     new -> red     urgent south/3 Photograph
    > register north Map
      north     new -> red     north/1 Map
    > urgent north Confession
      north     new -> red     urgent north/2 Confession
    > register north Logbook
      north     new -> red     north/3 Logbook
    > register north Chart
      north     new -> red     north/4 Chart
    > urgent north Statement
      north     new -> red     urgent north/5 Statement
    > join
      majority: hq north south
    > settle
      hq        new -> red     north/1 Map
      hq        new -> red     urgent north/2 Confession
      hq        new -> red     north/3 Logbook
      hq        new -> red     north/4 Chart
      hq        new -> red     urgent north/5 Statement
      hq        new -> red     south/1 Ticket
      hq        new -> red     south/2 Timetable
      hq        new -> red     urgent south/3 Photograph
      north     new -> red     hq/1 Letter
      north     new -> red     hq/2 Receipt
      north     new -> red     hq/3 Invoice
      north     new -> red     urgent hq/4 Knife
      north     new -> red     hq/5 Diary
      north     new -> red     south/1 Ticket
      north     new -> red     south/2 Timetable
      north     new -> red     urgent south/3 Photograph
      south     new -> red     hq/1 Letter
      south     new -> red     hq/2 Receipt
      south     new -> red     hq/3 Invoice
      south     new -> red     urgent hq/4 Knife
      south     new -> red     hq/5 Diary
      south     new -> red     north/1 Map
      south     new -> red     urgent north/2 Confession
      south     new -> red     north/3 Logbook
      south     new -> red     north/4 Chart
      south     new -> red     urgent north/5 Statement
      hq        red -> green   exhibit 1: north/1 Map
      hq        red -> green   exhibit 2: urgent north/2 Confession
      hq        red -> green   exhibit 3: north/3 Logbook
      hq        red -> green   exhibit 4: north/4 Chart
      hq        red -> green   exhibit 5: urgent north/5 Statement
      hq        red -> green   exhibit 6: south/1 Ticket
      hq        red -> green   exhibit 7: south/2 Timetable
      hq        red -> green   exhibit 8: urgent south/3 Photograph
      hq        red -> green   exhibit 9: hq/1 Letter
      hq        red -> green   exhibit 10: hq/2 Receipt
      hq        red -> green   exhibit 11: hq/3 Invoice
      hq        red -> green   exhibit 12: urgent hq/4 Knife
      hq        red -> green   exhibit 13: hq/5 Diary
      north     red -> green   exhibit 1: north/1 Map
      north     red -> green   exhibit 2: urgent north/2 Confession
      north     red -> green   exhibit 3: north/3 Logbook
      north     red -> green   exhibit 4: north/4 Chart
      north     red -> green   exhibit 5: urgent north/5 Statement
      north     red -> green   exhibit 6: south/1 Ticket
      north     red -> green   exhibit 7: south/2 Timetable
      north     red -> green   exhibit 8: urgent south/3 Photograph
      north     red -> green   exhibit 9: hq/1 Letter
      north     red -> green   exhibit 10: hq/2 Receipt
      north     red -> green   exhibit 11: hq/3 Invoice
      north     red -> green   exhibit 12: urgent hq/4 Knife
      north     red -> green   exhibit 13: hq/5 Diary
      south     red -> green   exhibit 1: north/1 Map
      south     red -> green   exhibit 2: urgent north/2 Confession
      south     red -> green   exhibit 3: north/3 Logbook
      south     red -> green   exhibit 4: north/4 Chart
      south     red -> green   exhibit 5: urgent north/5 Statement
      south     red -> green   exhibit 6: south/1 Ticket
      south     red -> green   exhibit 7: south/2 Timetable
      south     red -> green   exhibit 8: urgent south/3 Photograph
      south     red -> green   exhibit 9: hq/1 Letter
      south     red -> green   exhibit 10: hq/2 Receipt
      south     red -> green   exhibit 11: hq/3 Invoice
      south     red -> green   exhibit 12: urgent hq/4 Knife
      south     red -> green   exhibit 13: hq/5 Diary
    """)
}

test "show goes by letters and not notices, and then by when that office heard" with scenarios {
  expect_transcript("""
    > offices hq north south east
    > split hq north
      minority: hq north | minority: south east
    > settle
    > register hq Letter
      hq        new -> red     hq/1 Letter
    > urgent hq Knife
      hq        new -> red     urgent hq/2 Knife
    > close east at north
      north     new -> red     notice north/1: close east
    > close south at north
      north     new -> red     notice north/2: close south
    > register north Map
      north     new -> red     north/3 Map
    > urgent north Confession
      north     new -> red     urgent north/4 Confession
    > settle
      hq        new -> red     notice north/1: close east
      hq        new -> red     notice north/2: close south
      hq        new -> red     north/3 Map
      hq        new -> red     urgent north/4 Confession
      north     new -> red     hq/1 Letter
      north     new -> red     urgent hq/2 Knife
    > show
      minority: hq north | minority: south east
      hq:
        red     hq/1 Letter
        red     urgent hq/2 Knife
        red     notice north/1: close east
        red     notice north/2: close south
        red     north/3 Map
        red     urgent north/4 Confession
      north:
        red     notice north/1: close east
        red     notice north/2: close south
        red     north/3 Map
        red     urgent north/4 Confession
        red     hq/1 Letter
        red     urgent hq/2 Knife
      south: no entries
      east: no entries
    """)
}

test "a letter of another color doesn't count against an urgent entry" with scenarios {
  expect_transcript("""
    > offices hq north south
    > register hq Letter
      hq        new -> red     hq/1 Letter
    > split hq
      minority: hq | majority: north south
      hq        red -> yellow  hq/1 Letter
    > settle
    > split north
      minority: hq | minority: north | minority: south
    > register north Map
      north     new -> red     north/1 Map
    > urgent north Confession
      north     new -> red     urgent north/2 Confession
    > urgent south Photograph
      south     new -> red     urgent south/1 Photograph
    > urgent hq Knife
      hq        new -> red     urgent hq/2 Knife
    > join
      majority: hq north south
    > settle
      hq        new -> red     north/1 Map
      hq        new -> red     urgent north/2 Confession
      hq        new -> red     urgent south/1 Photograph
      north     new -> yellow  hq/1 Letter
      north     new -> red     urgent hq/2 Knife
      north     new -> red     urgent south/1 Photograph
      south     new -> yellow  hq/1 Letter
      south     new -> red     urgent hq/2 Knife
      south     new -> red     north/1 Map
      south     new -> red     urgent north/2 Confession
      hq     yellow -> green   exhibit 1: hq/1 Letter
      hq        red -> green   exhibit 2: urgent hq/2 Knife
      hq        red -> green   exhibit 3: urgent south/1 Photograph
      hq        red -> green   exhibit 4: north/1 Map
      hq        red -> green   exhibit 5: urgent north/2 Confession
      north  yellow -> green   exhibit 1: hq/1 Letter
      north     red -> green   exhibit 2: urgent hq/2 Knife
      north     red -> green   exhibit 3: urgent south/1 Photograph
      north     red -> green   exhibit 4: north/1 Map
      north     red -> green   exhibit 5: urgent north/2 Confession
      south  yellow -> green   exhibit 1: hq/1 Letter
      south     red -> green   exhibit 2: urgent hq/2 Knife
      south     red -> green   exhibit 3: urgent south/1 Photograph
      south     red -> green   exhibit 4: north/1 Map
      south     red -> green   exhibit 5: urgent north/2 Confession
    """)
}

test "an urgent entry passes one whose place was overruled" with scenarios {
  expect_transcript("""
    > offices a b c d e
    > register a Letter
      a     new -> red     a/1 Letter
    > urgent b Knife
      b     new -> red     urgent b/1 Knife
    > step a
      a     new -> red     urgent b/1 Knife
    > split a b
      minority: a b | majority: c d e
      a     red -> yellow  a/1 Letter
      a     red -> yellow  urgent b/1 Knife
    > settle
      b     new -> yellow  a/1 Letter
      b     red -> yellow  urgent b/1 Knife
    > show
      minority: a b | majority: c d e
      a:
        yellow  a/1 Letter
        yellow  urgent b/1 Knife
      b:
        yellow  a/1 Letter
        yellow  urgent b/1 Knife
      c: no entries
      d: no entries
      e: no entries
    > join
      majority: a b c d e
    > settle
      c     new -> yellow  a/1 Letter
      c     new -> yellow  urgent b/1 Knife
      d     new -> yellow  a/1 Letter
      d     new -> yellow  urgent b/1 Knife
      e     new -> yellow  a/1 Letter
      e     new -> yellow  urgent b/1 Knife
      a  yellow -> green   exhibit 1: urgent b/1 Knife
      a  yellow -> green   exhibit 2: a/1 Letter
      b  yellow -> green   exhibit 1: urgent b/1 Knife
      b  yellow -> green   exhibit 2: a/1 Letter
      c  yellow -> green   exhibit 1: urgent b/1 Knife
      c  yellow -> green   exhibit 2: a/1 Letter
      d  yellow -> green   exhibit 1: urgent b/1 Knife
      d  yellow -> green   exhibit 2: a/1 Letter
      e  yellow -> green   exhibit 1: urgent b/1 Knife
      e  yellow -> green   exhibit 2: a/1 Letter
    """)
}
