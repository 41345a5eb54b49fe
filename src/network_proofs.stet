// The steps that prove the counts of customers.
part of network

proof fn is_cut_off_with_its_feeder(poles: [Pole], pole: Int, is_chosen: [Bool]) {
  require is_in_feeding_order(poles) and 0 <= pole < poles.size and is_chosen.size == poles.size

  claim is_beyond_any(poles, pole, is_chosen)
    == (poles[pole].feed is some(feed)
      and (is_chosen[pole] or is_beyond_any(poles, feed.from, is_chosen)))
}

// `customers_beyond_each` passes each pole's total up to its feeder, from the last pole back. This
// is whose total has a pole's customers, once the poles from `done` on have passed theirs up.
spec fn holder(poles: [Pole], pole: Int, done: Int) -> Int {
  decreases pole

  if pole < done or not 0 <= pole < poles.size { return pole }
  feed = poles[pole].feed else return pole
  if feed.from < pole { holder(poles, feed.from, done) } else { pole }
}

spec fn held(poles: [Pole], at: Int, done: Int) -> Int {
  held_of_first(poles, at, done, poles.size)
}

spec fn held_of_first(poles: [Pole], at: Int, done: Int, count: Int) -> Int {
  decreases count

  if not 0 < count <= poles.size { return 0 }
  last = count - 1
  held_of_first(poles, at, done, last)
    + if holder(poles, last, done) == at { Int(poles[last].customers) } else { 0 }
}

proof fn each_starts_with_its_own(poles: [Pole], at: Int, count: Int) {
  require 0 <= at < poles.size and 0 <= count <= poles.size

  claim held_of_first(poles, at, poles.size, count)
    == if at < count { Int(poles[at].customers) } else { 0 }
}

proof fn holder_moves_up(poles: [Pole], pole: Int, index: Int) {
  require is_in_feeding_order(poles) and 0 <= pole < poles.size and 0 <= index < poles.size
  decreases pole

  claim holder(poles, pole, index)
    == if holder(poles, pole, index + 1) == index and poles[index].feed is some(feed) {
      feed.from
    } else {
      holder(poles, pole, index + 1)
    }

  claim is_beyond(poles, pole, index)
    == (holder(poles, pole, index + 1) == index and poles[index].feed is not none)

  if poles[pole].feed is some(feed) { holder_moves_up(poles, feed.from, index) }
}

proof fn passes_up(poles: [Pole], at: Int, index: Int, count: Int) {
  require is_in_feeding_order(poles) and 0 <= at < index < poles.size and 0 <= count <= poles.size
  decreases count

  claim held_of_first(poles, at, index, count)
    == held_of_first(poles, at, index + 1, count)
      + if poles[index].feed is some(feed) and feed.from == at {
        held_of_first(poles, index, index + 1, count)
      } else {
        0
      }

  if count > 0 {
    passes_up(poles, at, index, count - 1)
    holder_moves_up(poles, count - 1, index)
  }
}

proof fn holds_all_beyond(poles: [Pole], span: Int, count: Int) {
  require is_in_feeding_order(poles) and 0 <= span < poles.size and 0 <= count <= poles.size
  decreases count

  claim if poles[span].feed is not none {
    held_of_first(poles, span, span + 1, count) == range_list(0, count).sum(pole => {
      if is_beyond(poles, pole, span) { Int(poles[pole].customers) } else { 0 }
    })
  }

  if count > 0 {
    holds_all_beyond(poles, span, count - 1)
    holder_moves_up(poles, count - 1, span)
  }
}

proof fn follows_its_feeder(poles: [Pole], pole: Int, is_chosen: [Bool]) {
  require is_in_feeding_order(poles) and 0 <= pole < poles.size and is_chosen.size == poles.size

  claim if poles[pole].feed is some(feed) {
    every span in 0..poles.size {
      is_beyond_only(poles, pole, span, is_chosen)
        == if is_chosen[pole] {
          span == pole and not is_beyond_any(poles, feed.from, is_chosen)
        } else {
          is_beyond_only(poles, feed.from, span, is_chosen)
        }
    }
  }
}

// Of the chosen spans that a pole's power comes through, the one nearest the source, or else -1.
pub spec fn first_chosen(poles: [Pole], pole: Int, is_chosen: [Bool]) -> Int {
  decreases pole

  if not 0 <= pole < poles.size { return -1 }
  feed = poles[pole].feed else return -1
  nearer = if feed.from < pole { first_chosen(poles, feed.from, is_chosen) } else { -1 }
  if nearer == -1 and is_chosen.get(pole) == true { pole } else { nearer }
}

// A pole that's beyond any chosen span is beyond exactly one that has none nearer the source.
pub proof fn has_one_first_chosen(grid: Network, pole: Int, is_chosen: [Bool]) {
  require 0 <= pole < grid.poles.size and is_chosen.size == grid.poles.size
  decreases pole

  spec first = first_chosen(grid.poles, pole, is_chosen)
  claim -1 <= first <= pole and is_beyond_any(grid.poles, pole, is_chosen) == (first != -1)
  claim every span in 0..grid.poles.size {
    (is_first_chosen(grid.poles, span, is_chosen) and is_beyond(grid.poles, pole, span))
      == (span == first)
  }

  if grid.poles[pole].feed is some(feed) { has_one_first_chosen(grid, feed.from, is_chosen) }
}
