// Who is out, who is at risk and where to go next, by the estimates and the crews' findings
// together.
import ./findings { Finding }
import ./network { Network, Pole }
import ./ranking { Load, Threshold }

// A row of the work list. `position` is its span's in the ranking, and `clears` counts the
// customers for whom it's the only down or suspect span.
pub data Job { position: Size, clears: Int }

pub type Triage {
  // These count spans.
  pub readonly down: Size,
  pub readonly suspect: Size,
  // These count customers.
  pub readonly out: Int,
  pub readonly at_risk: Int,
  // The down or suspect spans that have no other nearer the source, with the most customers first.
  pub readonly work: List<Job>,
}

// `found` has each span's finding, by its index.
pub fn Triage.new(grid: Network, ranked: [Load], found: [Finding], threshold: Threshold) -> Triage {
  require found.size == grid.poles.size
  require every load in ranked { load.span < grid.poles.size }

  claim result.out == range_list(0, grid.poles.size).sum(pole => {
    if is_out(grid.poles, found, pole) { Int(grid.poles[pole].customers) } else { 0 }
  })

  claim result.at_risk == range_list(0, grid.poles.size).sum(pole => {
    if is_at_risk(grid.poles, ranked, found, threshold, pole) {
      Int(grid.poles[pole].customers)
    } else {
      0
    }
  })

  is_down = found.map(finding => finding == :down)
  var needs_work = copy is_down
  for load in ranked {
    if load.is_suspect(threshold, found[load.span]) { needs_work[load.span] = true }
  }

  out = grid.customers_beyond_any(is_down)
  Triage {
    down: ranked.count(load => found[load.span] == :down),
    suspect: ranked.count(load => load.is_suspect(threshold, found[load.span])),
    out,
    at_risk: grid.customers_beyond_any(needs_work) - out,
    work: work_list(grid, ranked, needs_work),
  }
}

fn work_list(grid: Network, ranked: [Load], needs_work: [Bool]) -> List<Job> {
  cleared = grid.customers_beyond_only(needs_work)
  var work = List<Job>()
  for position, load in ranked {
    if cleared[load.span] is some(clears) { work.push(Job { position, clears }) }
  }

  work.sort_with(
    (a, b) => ranked[a.position].customers_beyond > ranked[b.position].customers_beyond
  )
  work
}

spec fn is_out(poles: [Pole], found: [Finding], pole: Int) -> Bool {
  any span in 0..found.size {
    found[span] == :down and network.is_beyond(poles, pole, span)
  }
}

// Nobody is both out and at risk.
spec fn is_at_risk(
  poles: [Pole],
  ranked: [Load],
  found: [Finding],
  threshold: Threshold,
  pole: Int,
) -> Bool {
  not is_out(poles, found, pole) and any load in ranked {
    found.get(load.span) is some(finding)
      and load.is_suspect(threshold, finding)
      and network.is_beyond(poles, pole, load.span)
  }
}
