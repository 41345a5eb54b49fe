// The span is rated 200, and is suspect from 90% of that.
fn status_at(crosswind_kmh: u16, finding: Finding) -> Status {
  Status.new(Load { span: 1, crosswind_kmh, rating_kmh: 200, customers_beyond: 0 }, 90, finding)
}

test status_at {
  179, :unchecked => :unchecked
  180, :unchecked => :suspect
  180, :sound     => :sound
  180, :repaired  => :repaired
  0, :down        => :down
}
