// Which spans to inspect first, and which are suspect.
//
// These rules go by the whole numbers that the screen shows, so anyone can check them from it.
import ./findings { Finding }
import ./network { Rating }

// An unchecked span is suspect once its crosswind reaches this percentage of its rating.
pub type Threshold = Int where 10 <= it <= 300

// `span` is the span's index in the network.
pub data Load { span: Size, crosswind_kmh: u16, rating_kmh: Rating, customers_beyond: Int }

// This rounds down, so a span never shows 100% while it's under its rating.
pub fn Load.percent(self) -> Int { Int(@crosswind_kmh) * 100 / @rating_kmh }

pub fn Load.is_suspect(self, threshold: Threshold, finding: Finding) -> Bool {
  claim result == (finding == :unchecked and @crosswind_kmh * 100 >= threshold * @rating_kmh)

  // Unless the user raises the threshold, a span that met its rating is never passed unchecked.
  claim if threshold <= 100 and @crosswind_kmh >= @rating_kmh { result or finding != :unchecked }

  finding == :unchecked and @percent() >= threshold
}

// Puts the span with the most crosswind for its rating first. Of two that tie, the one with more
// customers beyond it goes first.
pub fn rank(edit loads: [Load]) {
  claim is_permutation(loads, old loads)
  claim is_worst_first(loads)
  claim ties_go_by_customers(loads)

  loads.sort_with(goes_before)
}

pub spec fn is_worst_first(loads: [Load]) -> Bool {
  every i in 0..loads.size {
    every j in i + 1..loads.size {
      loads[i].crosswind_kmh * loads[j].rating_kmh >= loads[j].crosswind_kmh * loads[i].rating_kmh
    }
  }
}

pub spec fn ties_go_by_customers(loads: [Load]) -> Bool {
  every i in 0..loads.size {
    every j in i + 1..loads.size {
      (above, below) = (loads[i], loads[j])
      if above.crosswind_kmh * below.rating_kmh == below.crosswind_kmh * above.rating_kmh {
        above.customers_beyond >= below.customers_beyond
      }
    }
  }
}

fn goes_before(a: Load, b: Load) -> Bool {
  (first, second) = (Int(a.crosswind_kmh) * b.rating_kmh, Int(b.crosswind_kmh) * a.rating_kmh)
  first > second or (first == second and a.customers_beyond > b.customers_beyond)
}

// A crew that works down the list reaches every suspect span before any other unchecked one.
pub proof fn suspects_come_first(loads: [Load], threshold: Threshold, above: Size, below: Size) {
  require is_worst_first(loads) and above < below < loads.size

  claim if loads[below].is_suspect(threshold, :unchecked) {
    loads[above].is_suspect(threshold, :unchecked)
  }
}
