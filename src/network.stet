// The poles, the spans between them, and who lies beyond each span.
//
// Each pole is fed by at most one span, so a span is known by the index of the pole that it feeds.
part network_proofs

import ./geo { Point }

pub const max_rating_kmh = 2000

// A longer span means that one of its poles has a wrong place, such as 0,0.
pub const max_span_km = 50.0

pub type Rating = Int where 1 <= it <= max_rating_kmh

// The span that feeds a pole. `from` is the index of the pole at its other end.
pub data Feed { from: Size, rating_kmh: Rating }

// A pole with no feed is a source, such as a substation. Its customers are those connected right
// there.
pub data Pole { name: Text, place: Point, customers: u32, feed: Feed? }

pub type Network { pub readonly poles: List<Pole> = [] }
  // Each pole comes after the one that feeds it, so there are no loops.
  claim is_in_feeding_order(@poles)

  // No span is over 50 km, so none that long has its wind estimated or is ranked.
  claim every pole in @poles {
    if pole.feed is some(feed) { geo.distance_km(@poles[feed.from].place, pole.place) <= 50.0 }
  }

spec fn is_in_feeding_order(poles: [Pole]) -> Bool {
  every i in 0..poles.size {
    if poles[i].feed is some(feed) { feed.from < i }
  }
}

// Whether a pole's power comes through a span.
pub spec fn is_beyond(poles: [Pole], pole: Int, span: Int) -> Bool {
  decreases pole

  claim if result {
    0 <= span <= pole < poles.size and poles[span].feed is not none
  }

  if not 0 <= pole < poles.size { return false }
  feed = poles[pole].feed else return false
  pole == span or (feed.from < pole and is_beyond(poles, feed.from, span))
}

pub spec fn is_beyond_any(poles: [Pole], pole: Int, is_chosen: [Bool]) -> Bool {
  any span in 0..is_chosen.size { is_chosen[span] and is_beyond(poles, pole, span) }
}

// Whether this is the one chosen span that a pole's power comes through.
pub spec fn is_beyond_only(poles: [Pole], pole: Int, span: Int, is_chosen: [Bool]) -> Bool {
  0 <= span < is_chosen.size
    and is_chosen[span]
    and is_beyond(poles, pole, span)
    and every other in 0..is_chosen.size {
      if is_chosen[other] and is_beyond(poles, pole, other) { other == span }
    }
}

// Whether a span is chosen, and none nearer the source is.
pub spec fn is_first_chosen(poles: [Pole], span: Int, is_chosen: [Bool]) -> Bool {
  is_beyond_only(poles, span, span, is_chosen)
}

pub spec fn customers_only_beyond(poles: [Pole], span: Int, is_chosen: [Bool]) -> Int {
  range_list(0, poles.size).sum(pole => {
    if is_beyond_only(poles, pole, span, is_chosen) { Int(poles[pole].customers) } else { 0 }
  })
}

pub spec fn customers_beyond(poles: [Pole], span: Int) -> Int {
  range_list(0, poles.size).sum(pole => {
    if is_beyond(poles, pole, span) { Int(poles[pole].customers) } else { 0 }
  })
}

pub fn Network.new() -> Network { Network {} }

pub fn Network.add(edit self, take pole: Pole) {
  require if pole.feed is some(feed) {
    feed.from < @poles.size and geo.distance_km(@poles[feed.from].place, pole.place) <= max_span_km
  }

  @poles.push(pole)
}

// Returns the place of every pole, apart from sources that feed nothing.
pub fn Network.places_on_lines(self) -> List<Point> {
  var has_span = List.filled(@poles.size, false)
  for index, pole in @poles {
    if pole.feed is some(feed) { (has_span[feed.from], has_span[index]) = (true, true) }
  }

  var places = List<Point>()
  for index, pole in @poles {
    if has_span[index] { places.push(pole.place) }
  }

  places
}

// Returns the spans that a pole's power comes through, from the source outward.
pub fn Network.spans_to(self, pole: Size) -> List<Size> {
  require pole < @poles.size

  claim every span: Size { result.has(span) == is_beyond(@poles, pole, span) }

  var spans = List<Size>(), at = pole
  while @poles[at].feed is some(feed) {
    invariant every span: Size {
      (spans.has(span) or is_beyond(@poles, at, span)) == is_beyond(@poles, pole, span)
    }

    spans.push(at)
    at = feed.from
  }

  spans.reversed()
}

pub fn Network.customers(self) -> Int { @poles.sum(pole => Int(pole.customers)) }

// Returns how many customers lie beyond each span, by its index. A source has no span, and its
// entry is all that it supplies.
pub fn Network.customers_beyond_each(self) -> List<Int> {
  claim result.size == @poles.size
  claim every span in 0..@poles.size {
    if @poles[span].feed is not none { result[span] == customers_beyond(@poles, span) }
  }

  var totals = @poles.map(pole => Int(pole.customers))
  prove every at in 0..@poles.size { totals[at] == held(@poles, at, @poles.size) } by {
    each_starts_with_its_own(@poles, at, @poles.size)
  }

  for index in reverse 0..@poles.size {
    invariant every at in 0..index { totals[at] == held(@poles, at, index) }

    // All that's beyond a span comes after it, so its total is finished when the loop reaches it.
    invariant every span in index..@poles.size {
      if @poles[span].feed is not none { totals[span] == customers_beyond(@poles, span) }
    }

    proof holds_all_beyond(@poles, index, @poles.size)
    if @poles[index].feed is some(feed) { totals[feed.from] += totals[index] }
    prove every at in 0..index { totals[at] == held(@poles, at, index) } by {
      passes_up(@poles, at, index, @poles.size)
    }
  }

  totals
}

// Returns how many customers lie beyond at least one of the chosen spans.
pub fn Network.customers_beyond_any(self, is_chosen: [Bool]) -> Int {
  require is_chosen.size == @poles.size

  // Each pole's customers count once if they're beyond a chosen span, and otherwise not at all.
  claim result == range_list(0, @poles.size).sum(pole => {
    if is_beyond_any(@poles, pole, is_chosen) { Int(@poles[pole].customers) } else { 0 }
  })

  // So a total never has more customers than there are.
  claim 0 <= result <= @poles.sum(pole => Int(pole.customers))

  var is_cut_off = List<Bool>(), total = 0
  for index, pole in @poles {
    invariant is_cut_off.size == index
    invariant every done in 0..index { is_cut_off[done] == is_beyond_any(@poles, done, is_chosen) }

    is_counted = pole.feed is some(feed) and (is_chosen[index] or is_cut_off[feed.from])
    proof is_cut_off_with_its_feeder(@poles, index, is_chosen)
    is_cut_off.push(is_counted)
    if is_counted { total += pole.customers }
  }

  total
}

// Which of the chosen spans a pole's power comes through.
type Way = clear | only(Size) | several

spec fn is_way_of(poles: [Pole], pole: Int, is_chosen: [Bool], way: Way) -> Bool {
  match way {
    :clear => not is_beyond_any(poles, pole, is_chosen)
    :only(span) => is_beyond_only(poles, pole, span, is_chosen)
    :several => is_beyond_any(poles, pole, is_chosen)
      and every span in 0..poles.size { not is_beyond_only(poles, pole, span, is_chosen) }
  }
}

// Returns, for each chosen span that has no other nearer the source, how many customers lie beyond
// it and beyond no other. The rest of the entries are none.
pub fn Network.customers_beyond_only(self, is_chosen: [Bool]) -> List<Int?> {
  require is_chosen.size == @poles.size

  claim result.size == @poles.size
  claim every span in 0..@poles.size {
    (result[span] is not none) == is_first_chosen(@poles, span, is_chosen)
  }

  claim every span in 0..@poles.size {
    if result[span] is some(total) { total == customers_only_beyond(@poles, span, is_chosen) }
  }

  ways = @ways(is_chosen)
  var totals = List.filled(@poles.size, 0)
  for index, pole in @poles {
    invariant every span in 0..@poles.size {
      totals[span] == range_list(0, index).sum(done => {
        if is_beyond_only(@poles, done, span, is_chosen) { Int(@poles[done].customers) } else { 0 }
      })
    }

    if ways[index] is :only(span) { totals[span] += pole.customers }
  }

  List.filled_by(@poles.size, span => if ways[span] == :only(span) {
    some(totals[span])
  } else {
    none
  })
}

fn Network.ways(self, is_chosen: [Bool]) -> List<Way> {
  require is_chosen.size == @poles.size

  claim result.size == @poles.size
  claim every pole in 0..@poles.size { is_way_of(@poles, pole, is_chosen, result[pole]) }

  var ways = List<Way>()
  for index, pole in @poles {
    invariant ways.size == index
    invariant every done in 0..index { is_way_of(@poles, done, is_chosen, ways[done]) }

    way: Way = match pole.feed {
      none => :clear
      some(feed) if not is_chosen[index] => ways[feed.from]
      some(feed) => if ways[feed.from] == :clear { :only(index) } else { :several }
    }

    proof follows_its_feeder(@poles, index, is_chosen)
    prove is_way_of(@poles, index, is_chosen, way)
    ways.push(way)
  }

  ways
}
