// Which number each green entry should have. Only claims use this. color.stet gives the numbers.
import ./color { Color }
import ./entry { Entry }

pub spec fn exhibits_in(entries: [Entry]) -> Int {
  opaque

  claim 0 <= result <= entries.size

  entries.count(entry => entry.is_evidence())
}

// The evidence is numbered 1, 2, 3 in this order, and a notice is green with no number.
pub spec fn is_numbered(colors: Map<Entry, Color>, green: [Entry]) -> Bool {
  opaque
  every at, entry in green {
    colors.get(entry) is some(:green(number))
      and if number is some(exhibit) {
        entry.is_evidence() and exhibit == exhibits_in(green[..at]) + 1
      } else {
        not entry.is_evidence()
      }
  }
}
