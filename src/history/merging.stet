// How an office takes in another's history.
part of history

// A later majority began from all that an earlier one could have made final, so its order wins.
// Within one majority the order only grows, so the longer one wins.
pub fn History.is_ahead_of(self, other: History) -> Bool {
  @era > other.era or (@era == other.era and @order.size > other.order.size)
}

// Adds all that another office knows. An entry whose proposed place is overruled keeps its color,
// and waits for a new place.
pub fn History.merge(edit self, other: History, edit changes: List<Change>) {
  proved require @agrees_with(other)
  claim @keeps(old self) and @keeps(other)
  claim stays_exact(old changes, old @colors, changes, @colors)
  claim adds_true_yellow(old changes, changes, @colors)
  claim @green_count == max(old @green_count, other.green_count)
  claim @era == max(old @era, other.era)
  claim @order == if other.is_ahead_of(old self) { other.order } else { old @order }
  claim if (old self).is_interrupted() and other.is_interrupted() { @is_interrupted() }
  claim sequence.merges_in_order(old self, self, other)

  // Each entry takes the later of its two colors.
  claim every entry: Entry {
    progress(@colors.get(entry))
      == max(progress((old @colors).get(entry)), progress(other.colors.get(entry)))
  }

  if other.is_ahead_of(self) {
    @order.truncate(@green_count)
    @order.extend(other.order[@green_count..])
    @era = other.era
    @roll = other.roll
  }

  if other.green_count > @green_count {
    paint_green(edit @colors, edit @exhibit_count, other.green(), @green_count, edit changes)
    @green_count = other.green_count
  }

  paint_pending(edit @colors, other.colors, edit changes)
}

// The order that would win a merge begins with both green lists.
pub spec fn History.agrees_with(self, other: History) -> Bool {
  @roll.founder_count == other.roll.founder_count
    and if other.is_ahead_of(self) {
      @green().is_prefix_of(other.order)
    } else {
      other.green().is_prefix_of(@order)
    }
}
