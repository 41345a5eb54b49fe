// Who is out, who is at risk and where to go next, by the estimates and the crews' findings
// together.
part triage_proofs

import ./findings { Finding }
import ./network { Pole }
import ./ranking { Load, Threshold }
import ./survey { Survey }

// A row of the work list. `position` is its span's in the ranking, and `clears` counts the
// customers for whom it's the only down or suspect span.
pub data Job { position: Size, clears: Int }

pub type Triage {
  // These count spans.
  pub readonly down: Size,
  pub readonly suspect: Size,
  // These count customers.
  pub readonly out: Int,
  pub readonly at_risk: Int,
  // The down or suspect spans that have no other nearer the source, with the most customers first.
  pub readonly work: List<Job>,
}

// `span_findings` has each span's finding, by its index.
pub fn Triage.new(survey: Survey, span_findings: [Finding], threshold: Threshold) -> Triage {
  require span_findings.size == survey.grid.poles.size

  spec poles = survey.grid.poles
  claim result.out == range_list(0, poles.size).sum(pole => {
    if is_out(poles, span_findings, pole) { Int(poles[pole].customers) } else { 0 }
  })

  // Nobody is both out and at risk.
  claim result.at_risk == range_list(0, poles.size).sum(pole => {
    if is_beyond_suspect(survey, span_findings, threshold, pole)
        and not is_out(poles, span_findings, pole) {
      Int(poles[pole].customers)
    } else {
      0
    }
  })

  claim result.work == work_list(survey, down_or_suspect(survey, span_findings, threshold))

  // The work list has each of those customers once, and nobody else.
  claim customers_beyond(survey.ranked, result.work) == result.out + result.at_risk

  is_down = span_findings.map(finding => finding == :down)
  needs_work = down_or_suspect(survey, span_findings, threshold)
  prove every pole in 0..poles.size {
    network.is_beyond_any(poles, pole, is_down) == is_out(poles, span_findings, pole)
  }

  prove every pole in 0..poles.size {
    network.is_beyond_any(poles, pole, needs_work)
      == (is_out(poles, span_findings, pole)
        or is_beyond_suspect(survey, span_findings, threshold, pole))
  }

  out = survey.grid.customers_beyond_any(is_down)
  Triage {
    down: survey.ranked.count(load => span_findings[load.span] == :down),
    suspect: survey.ranked.count(load => load.is_suspect(threshold, span_findings[load.span])),
    out,
    at_risk: survey.grid.customers_beyond_any(needs_work) - out,
    work: work_list(survey, needs_work),
  }
}

spec fn is_out(poles: [Pole], span_findings: [Finding], pole: Int) -> Bool {
  any span in 0..span_findings.size {
    span_findings[span] == :down and network.is_beyond(poles, pole, span)
  }
}

spec fn is_beyond_suspect(
  survey: Survey,
  span_findings: [Finding],
  threshold: Threshold,
  pole: Int,
) -> Bool {
  any load in survey.ranked {
    span_findings.get(load.span) is some(finding)
      and load.is_suspect(threshold, finding)
      and network.is_beyond(survey.grid.poles, pole, load.span)
  }
}

spec fn customers_beyond(ranked: [Load], work: [Job]) -> Int {
  work.sum(job => ranked.get(job.position)?.customers_beyond else 0)
}

fn down_or_suspect(survey: Survey, span_findings: [Finding], threshold: Threshold) -> List<Bool> {
  require span_findings.size == survey.grid.poles.size

  claim result.size == span_findings.size
  claim every span in 0..span_findings.size {
    result[span]
      == (span_findings[span] == :down or any load in survey.ranked {
        load.span == span and load.is_suspect(threshold, span_findings[span])
      })
  }

  var needs_work = span_findings.map(finding => finding == :down)
  for load in survey.ranked {
    if load.is_suspect(threshold, span_findings[load.span]) { needs_work[load.span] = true }
  }

  needs_work
}

fn work_list(survey: Survey, needs_work: [Bool]) -> List<Job> {
  require needs_work.size == survey.grid.poles.size

  // It has each span that needs work and has no other nearer the source once, and no other span.
  spec poles = survey.grid.poles
  claim every position, load in survey.ranked {
    result.count(job => job.position == position)
      == if network.is_first_chosen(poles, load.span, needs_work) { 1 } else { 0 }
  }

  claim every job in result { has_its_clears(survey, needs_work, job) }
  claim every i in 0..result.size {
    every j in i + 1..result.size {
      (above, below) = (result[i].position, result[j].position)
      (first, second) =
        (survey.ranked[above].customers_beyond, survey.ranked[below].customers_beyond)
      first >= second and if first == second { above <= below }
    }
  }

  claim customers_beyond(survey.ranked, result) == range_list(0, poles.size).sum(pole => {
    if network.is_beyond_any(poles, pole, needs_work) { Int(poles[pole].customers) } else { 0 }
  })

  cleared = survey.grid.customers_beyond_only(needs_work)
  var work = List<Job>()
  for position, load in survey.ranked {
    invariant every job in work {
      job.position < position and has_its_clears(survey, needs_work, job)
    }

    invariant every done in 0..position {
      work.count(job => job.position == done)
        == if network.is_first_chosen(poles, survey.ranked[done].span, needs_work) { 1 } else { 0 }
    }

    invariant customers_beyond(survey.ranked, work)
      == survey.ranked[..position].sum(done => listed_customers(poles, needs_work, done))

    if cleared[load.span] is some(clears) { work.push(Job { position, clears }) }
  }

  proof counts_each_customer_once(survey, needs_work)
  work.sort_with((a, b) => goes_before(survey.ranked, a, b))
  work
}

fn goes_before(ranked: [Load], a: Job, b: Job) -> Bool {
  (first, second) = (ranked[a.position].customers_beyond, ranked[b.position].customers_beyond)
  first > second or (first == second and a.position < b.position)
}

spec fn has_its_clears(survey: Survey, needs_work: [Bool], job: Job) -> Bool {
  survey.ranked.get(job.position) is some(load)
    and job.clears == network.customers_only_beyond(survey.grid.poles, load.span, needs_work)
}

pub data Upstream { down: Size, suspect: Size }

// Counts the down and the suspect spans between this one and its source. Until those are sound,
// repairing this one restores nobody's power.
pub fn upstream(
  survey: Survey,
  load: Load,
  span_findings: [Finding],
  threshold: Threshold,
) -> Upstream {
  require load.span < survey.grid.poles.size
  require every other in survey.ranked { other.span < span_findings.size }

  // They're the other such spans that this one's power comes through.
  claim result.down == survey.ranked.count(other => {
    span_findings[other.span] == :down
      and other.span != load.span
      and network.is_beyond(survey.grid.poles, load.span, other.span)
  })

  claim result.suspect == survey.ranked.count(other => {
    other.is_suspect(threshold, span_findings[other.span])
      and other.span != load.span
      and network.is_beyond(survey.grid.poles, load.span, other.span)
  })

  var on_the_way = Set.of(survey.grid.spans_to(load.span))
  _ = on_the_way.swap_remove(load.span)
  Upstream {
    down: survey.ranked.count(
      other => span_findings[other.span] == :down and on_the_way.has(other.span)
    ),
    suspect: survey.ranked.count(other => {
      other.is_suspect(threshold, span_findings[other.span]) and on_the_way.has(other.span)
    }),
  }
}
