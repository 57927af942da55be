// An exhibit's number depends only on the green entries that come before it.
import ../color { Color }
import ../entry { Entry, precedes }
import ../exhibits { exhibits_in, is_numbered }
import ../history { History }

pub proof fn numbers_one_more(
  before: Map<Entry, Color>,
  after: Map<Entry, Color>,
  green: [Entry],
  at: Size,
) {
  require at < green.size, is_numbered(before, green[..at])
  require every done in 0..at { after.get(green[done]) == before.get(green[done]) }
  require after.get(green[at]) is some(:green(number))
    and if number is some(exhibit) {
      green[at].is_evidence() and exhibit == exhibits_in(green[..at]) + 1
    } else {
      not green[at].is_evidence()
    }

  claim is_numbered(after, green[..at + 1])
  claim exhibits_in(green[..at + 1]) == exhibits_in(green[..at]) + Int(green[at].is_evidence())
}

// Whatever is green in the shorter of two green lists has the same number in the longer.
pub proof fn numbers_agree(shorter: History, longer: History) {
  require shorter.green().is_prefix_of(longer.green())
  claim every entry in shorter.green() { longer.colors.get(entry) == shorter.colors.get(entry) }
}

proof fn later_number_is_higher(green: [Entry], earlier: Size, later: Size) {
  require earlier < later <= green.size, green[earlier].is_evidence()
  claim exhibits_in(green[..earlier]) < exhibits_in(green[..later])
}

pub proof fn numbers_follow_places(history: History, first: Entry, second: Entry) {
  require precedes(history.order, first, second)
  claim history.numbers_before(first, second)

  spec green = history.green()
  prove every later in 0..green.size {
    every earlier in 0..later {
      if green[earlier].is_evidence() {
        exhibits_in(green[..earlier]) < exhibits_in(green[..later])
      }
    }
  } by {
    // The later count takes in the earlier exhibit itself.
    later_number_is_higher(green, earlier, later)
  }
}
