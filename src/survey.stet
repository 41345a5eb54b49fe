// What the storm is estimated to have done to every span. It's worked out once, at the start.
import parallel
import ./geo { Heading, Point, Site }
import ./names
import ./network { Network, Pole }
import ./ranking { Load }
import ./storm { Storm, Wind }
import ./track_ends

// A longer span is tried in pieces, since the wind isn't the same all along it.
const longest_piece_km = 0.25

// A span's strongest crosswind: where it blew, the way that the span runs there, and the wind.
pub data Crossing { site: Site, axis: Heading, wind: Wind }

pub fn Crossing.kmh(self) -> F64 { @wind.across(@axis) }

pub type Survey {
  pub readonly storm: Storm,
  pub readonly grid: Network,
  // Every span, with the worst first.
  pub readonly ranked: List<Load>,
  // It says so if the track starts or ends near the lines.
  pub readonly warning: Text?,
  // By the index of the pole that the span feeds.
  crossings: List<Crossing?>,
}
  // Every span is listed once, with its own rating and its own customers.
  claim every span in 0..@grid.poles.size {
    @ranked.count(load => load.span == span) == if @grid.poles[span].feed is none { 0 } else { 1 }
  }

  claim every load in @ranked { is_true_of(@grid, load) }

pub fn Survey.new(take typhoon: Storm, take grid: Network) -> Survey {
  claim identical(result.storm, typhoon) and identical(result.grid, grid)
  claim ranking.is_worst_first(result.ranked) and ranking.ties_go_by_customers(result.ranked)
  claim (result.warning is not none) == track_ends.starts_or_ends_near(typhoon.track, grid.poles)

  // A span's crosswind is the one that was estimated between its own two poles. It's ranked by the
  // same wind whose place, time and direction are kept for it.
  claim every load in result.ranked {
    (pole, crossing) = (grid.poles[load.span], result.crossing(load))
    pole.feed is some(feed)
      and identical(crossing, worst_crossing(typhoon, grid.poles[feed.from].place, pole.place))
      and load.crosswind_kmh == storm.whole_kmh(crossing.kmh())
  }

  crossings = parallel.map(grid.poles, pole => {
    pole.feed.map(feed => worst_crossing(typhoon, grid.poles[feed.from].place, pole.place))
  })

  beyond = grid.customers_beyond_each()
  var ranked = List<Load>()
  for span, pole in grid.poles {
    invariant every load in ranked { is_true_of(grid, load) and load.span < span }
    invariant every load in ranked {
      crossings[load.span] is some(worst) and load.crosswind_kmh == storm.whole_kmh(worst.kmh())
    }

    // Each span so far has been listed once.
    invariant every done in 0..span {
      ranked.count(load => load.span == done) == if grid.poles[done].feed is none { 0 } else { 1 }
    }

    feed = pole.feed else continue
    crossing = crossings[span] else panic("each feed has a crossing")
    ranked.push(Load {
      span,
      crosswind_kmh: storm.whole_kmh(crossing.kmh()),
      rating_kmh: feed.rating_kmh,
      customers_beyond: beyond[span],
    })
  }

  ranking.rank(edit ranked)
  warning = track_ends.warning(typhoon.track, grid.poles)
  Survey { storm: typhoon, grid, ranked, warning, crossings }
}

spec fn is_true_of(grid: Network, load: Load) -> Bool {
  load.span < grid.poles.size
    and grid.poles[load.span].feed is some(feed)
    and load.rating_kmh == feed.rating_kmh
    and load.customers_beyond == network.customers_beyond(grid.poles, load.span)
}

fn worst_crossing(typhoon: Storm, from: Point, to: Point) -> Crossing {
  // It's the crossing of one of the span's pieces, and no piece had more crosswind.
  claim any piece in 0..piece_count(from, to) {
    identical(result, piece_crossing(typhoon, from, to, piece))
  }

  claim every piece in 0..piece_count(from, to) {
    not piece_crossing(typhoon, from, to, piece).kmh() > result.kmh()
  }

  var worst = piece_crossing(typhoon, from, to, 0)
  for piece in 1..piece_count(from, to) {
    crossing = piece_crossing(typhoon, from, to, piece)
    if crossing.kmh() > worst.kmh() { worst = crossing }
  }

  worst
}

fn piece_count(from: Point, to: Point) -> Int {
  (geo.distance_km(from, to) / longest_piece_km).ceil().to_int(1, Int.max_value())
    else panic("a span's poles are apart")
}

fn piece_crossing(typhoon: Storm, from: Point, to: Point, piece: Int) -> Crossing {
  site = Site.new(geo.between(from, to, (F64(piece) + 0.5) / F64(piece_count(from, to))))
  axis = site.heading_to(to) else panic("a span's poles are apart")
  Crossing { site, axis, wind: typhoon.peak(site, :across(axis), typhoon.track.period()) }
}

pub fn Survey.crossing(self, load: Load) -> Crossing {
  @crossings[load.span] else panic("only spans are ranked")
}

// Returns the pole on the source's side of a span, and then the pole on the far side.
pub fn Survey.ends(self, load: Load) -> (read Pole, read Pole) {
  feed = @grid.poles[load.span].feed else panic("only spans are ranked")
  (@grid.poles[feed.from], @grid.poles[load.span])
}

pub fn Survey.middle(self, load: Load) -> Point {
  (near, far) = @ends(load)
  geo.between(near.place, far.place, 0.5)
}

pub fn Survey.position_of(self, span: Size) -> Size {
  @ranked.find_where(load => load.span == span) else panic("every span is ranked")
}

// Returns the position in the ranking of the span that's nearest to a place.
pub fn Survey.nearest(self, place: Point) -> Size {
  @ranked.find_min_by(load => {
    (near, far) = @ends(load)
    geo.distance_to_line_km(place, near.place, far.place)
  }) else panic("a file of poles has at least one span")
}

// Returns the positions in the ranking of the spans that feed the poles which a search finds.
pub fn Survey.matches(self, typed: Str) -> List<Size> {
  names.find(@ranked.map(load => @grid.poles[load.span].name[..]), typed)
}

pub fn Survey.name(self, load: Load) -> Text {
  (from, to) = @ends(load)
  "{from.name}–{to.name}"
}
