// Reads the file of poles, whose rows may come in any order.
import ./geo
import ./names
import ./network { Feed, Network, Pole, Rating }
import ./csv_file { Row }

// Poles within 10 cm are one spot that was written down twice.
const same_spot_km = 0.0001

pub fn parse(text: Str) -> Network {
  network_of(csv_file.rows(text, ["pole", "fed_from", "lat", "lon", "rating_kmh", "customers"]))
}

fn network_of(rows: [Row]) -> Network {
  // No row is dropped or read twice, and each pole keeps its own customers, feeder and rating.
  claim if succeeds { result.poles.size == rows.size }
  claim if succeeds {
    every row in rows {
      any at in 0..result.poles.size { is_read_from(result.poles, at, row) }
    }
  }

  feeders = find_feeders(rows)
  if feeders.all(feeder => feeder is none) {
    fail csv_file.Mistake {
      line: none,
      message: "no pole is fed from another, so there are no spans",
    }
  }

  var grid = Network.new(), index_of_row = Map<Size, Size>()
  order = feeding_order(rows, feeders)
  for done, at in order {
    invariant grid.poles.size == done
    invariant every i in 0..done { is_read_from(grid.poles, i, rows[order[i]]) }
    invariant every row, index in index_of_row { index < done and order[index] == row }

    feeder = feeders[at].map(row => index_of_row.get(row) else panic("a feeder comes first"))
    index_of_row[at] = grid.poles.size
    grid.add(read_pole(rows[at], feeder, grid))
  }

  grid
}

spec fn is_read_from(poles: [Pole], at: Int, row: Row) -> Bool {
  pole = poles.get(at) else return false
  pole.name == row.text("pole")
    and row.text("customers").to_int() == Int(pole.customers)
    and if pole.feed is some(feed) {
      feed.from < at
        and poles[feed.from].name == row.text("fed_from")
        and row.text("rating_kmh").to_float() is some(kmh)
        and kmh.floor().to_int() == feed.rating_kmh
    } else {
      row.text("fed_from").is_empty()
    }
}

// Returns, for each row, the row of the pole that feeds it.
fn find_feeders(rows: [Row]) -> List<Size?> {
  claim if succeeds { result.size == rows.size }
  claim if succeeds {
    every at, row in rows {
      if result[at] is some(feeder) {
        feeder < rows.size and rows[feeder].text("pole") == row.text("fed_from")
      } else {
        row.text("fed_from").is_empty()
      }
    }
  }

  var row_of_name = Map<Text, Size>(), line_of_look = Map<Text, Size>()
  for at, row in rows {
    invariant every name, row_at in row_of_name {
      row_at < at and rows[row_at].text("pole") == name
    }

    name = row.text("pole")
    look = names.look_of(name)
    if look.is_empty() { fail row.mistake("the pole has no name") }
    if line_of_look.get(look) is some(line) {
      fail row.mistake("pole {name} is already on line {line}")
    }

    line_of_look[look] = row.line
    row_of_name[name] = at
  }

  rows.map(row => {
    name = row.text("fed_from")
    if name.is_empty() { return none }
    some(row_of_name.get(name) else fail row.wrong_cell("fed_from", "a pole in this file"))
  })
}

type Progress = unseen | waiting | placed

// Returns the rows in the file's order, except that each comes after the one that feeds it.
fn feeding_order(rows: [Row], feeders: [Size?]) -> List<Size> {
  claim if succeeds {
    result.size == rows.size and every at in 0..rows.size { result.has(at) }
  }

  var order = List<Size>(), progress = List.filled(rows.size, Progress.unseen)
  for first in 0..rows.size {
    invariant progress.size == rows.size and order.size == progress.count(p => p != :unseen)

    var chain = List<Size>(), next: Size? = first
    while next is some(at) and progress[at] != :placed {
      // A row that has been seen is in the order or in the chain, once.
      invariant progress.size == rows.size
        and order.size + chain.size == progress.count(p => p != :unseen)

      invariant every i in 0..first { progress[i] != :unseen }
      invariant next == first or progress[first] != :unseen

      if progress[at] == :waiting {
        fail rows[at].mistake("pole {rows[at].text("pole")} is fed from itself, through a loop")
      }

      progress[at] = :waiting
      chain.push(at)
      next = feeders[at]
    }

    while chain.pop() is some(at) {
      invariant progress.size == rows.size
        and order.size + chain.size == progress.count(p => p != :unseen)
      invariant every i in 0..rows.size {
        if progress[i] != :unseen { order.has(i) or chain.has(i) }
      }

      invariant every i in chain { i < rows.size and progress[i] != :unseen }

      progress[at] = :placed
      order.push(at)
    }
  }

  order
}

fn read_pole(row: Row, feeder: Size?, grid: Network) -> Pole {
  (name, place, customers) = (row.text("pole"), row.place(), read_customers(row))
  from = feeder else {
    // This is likelier to be a forgotten fed_from, which would drop a span and its customers.
    if not row.text("rating_kmh").is_empty() {
      fail row.mistake("it has a rating but no fed_from (for a source, leave both empty)")
    }

    return Pole { name, place, customers, feed: none }
  }

  other = grid.poles[from]
  km = geo.distance_km(other.place, place)
  if km < same_spot_km {
    fail row.mistake("the span from {other.name} to {name} has no direction, so check their places")
  }

  if km > network.max_span_km {
    fail row.mistake(
      "the span from {other.name} to {name} is {long_span_text(km)} km long, "
        + "but the limit is {network.max_span_km} km, so check their places"
    )
  }

  Pole { name, place, customers, feed: Feed { from, rating_kmh: read_rating(row) } }
}

// A length that's just over the limit is rounded up to a meter, so that it doesn't look equal to
// it.
fn long_span_text(km: F64) -> Text {
  if km.round_to(1) <= network.max_span_km { return "{(km * 1000.0).ceil() / 1000.0}" }
  if km < 100.0 { return "{km.round_to(1)}" }
  (km.round().to_int() else panic("it's a distance on the Earth")).with_commas()
}

fn read_customers(row: Row) -> u32 {
  if row.text("customers").to_int() is some(number) and u32.of(number) is some(count) {
    return count
  }

  fail row.wrong_cell("customers", "a whole number from 0 to {u32.max_value()}")
}

// Winds are ranked in whole km/h. Rounding a rating down can't hide a suspect span.
fn read_rating(row: Row) -> Rating {
  kmh = row.number("rating_kmh", 1.0, F64(network.max_rating_kmh))
  kmh.floor().to_int(1, network.max_rating_kmh) else panic("its range was checked")
}
