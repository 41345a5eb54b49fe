// The table of wind by distance from the storm's center.
import ./csv_file

// A table may pass 100%, to turn a sustained wind into gusts.
const max_percent = 200.0

// A table that stays under this was written in fractions, with 0.87 for 87%.
const least_peak_percent = 10.0

// `radii` is a distance in multiples of the storm's radius, and `share` is the part of the storm's
// strength that blows there.
data Step { radii: F64, share: F64 }

// The first step is at the center, and each is farther out than the one before.
pub type Profile { steps: List<Step> }
  // No wind is estimated from a table that stays under 10%.
  claim any step in @steps { step.share >= 0.1 }

pub fn parse(text: Str) -> Profile {
  rows = csv_file.rows(text, ["radii", "percent"])
  var steps = List<Step>(), peak_percent = 0.0, peak_line = rows[0].line
  for row in rows {
    invariant peak_percent < least_peak_percent or any step in steps { step.share >= 0.1 }

    radii = row.number("radii", 0.0, 100_000.0)
    if steps.last() is some(previous) and radii <= previous.radii {
      fail row.wrong_cell("radii", "more than in the row above")
    }

    percent = row.number("percent", 0.0, max_percent)
    steps.push(Step { radii, share: percent / 100.0 })
    if percent > peak_percent { (peak_percent, peak_line) = (percent, row.line) }
  }

  if steps.size < 2 {
    fail rows[0].mistake("the table needs at least two distances")
  }

  if peak_percent < least_peak_percent {
    message = "the largest percent should be at least {least_peak_percent}, "
      + "but it's {peak_percent} (87% is written 87)"
    fail csv_file.Mistake { line: peak_line, message }
  }

  if steps[0].radii > 0.0 { steps.insert(0, Step { radii: 0.0, share: 0.0 }) }
  Profile { steps }
}

// The wind changes steadily between rows, and there's none beyond the last.
pub fn Profile.share_at(self, radii: F64) -> F64 {
  next = @steps.partition_point(step => step.radii < radii)
  outer = @steps.get(next) else return 0.0
  if next == 0 { return outer.share }

  inner = @steps[next - 1]
  inner.share + (outer.share - inner.share) * ((radii - inner.radii) / (outer.radii - inner.radii))
}

// Returns the largest share at any distance from `near` to `far`.
pub fn Profile.most_between(self, near: F64, far: F64) -> F64 {
  var most = max(@share_at(near), @share_at(far))
  for step in @steps[@steps.partition_point(step => step.radii < near)..] {
    if step.radii > far { break }
    most = max(most, step.share)
  }

  most
}
