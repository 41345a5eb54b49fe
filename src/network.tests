// Each pole is given as the index of the one that feeds it, and its customers.
fn network_of(poles: [(Size?, u32)]) -> Network {
  var network = Network.new()
  for (feeder, customers) in poles {
    feed = feeder.map(from => Feed { from, rating_kmh: 100 })
    network.add(Pole { name: "", place: geo.point(0.0, 0.0), customers, feed })
  }

  network
}

// 0 ─ 1 ┬ 2 ─ 3    5 ─ 6
//       └ 4
fn two_feeders() -> Network {
  network_of([(none, 1), (0, 2), (1, 4), (2, 8), (1, 16), (none, 32), (5, 64)])
}

fn beyond_any(spans: [Int]) -> Int {
  two_feeders().customers_beyond_any(List.filled_by(7, span => spans.has(span)))
}

expect two_feeders().customers_beyond_each() == [31, 30, 12, 8, 16, 96, 64]

test "customers beyond several spans are counted once" {
  expect beyond_any([]) == 0
  expect beyond_any([1, 2, 3, 4]) == 30
  expect beyond_any([1, 3]) == 30
  expect beyond_any([3, 4, 6]) == 88
}

test "no span cuts off the customers at a source" { expect beyond_any([0, 1, 2, 3, 4, 5, 6]) == 94 }
