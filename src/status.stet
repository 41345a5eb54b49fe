// What's known of a span, from its finding and its load together. The lists, the close-up, the map
// and the crew's sheet all show this.
import ./findings { Finding }
import ./ranking { Load, Threshold }

// A list has `mark` after the load, a close-up starts with `verdict`, and a sheet has the name.
pub table Status | needs_work: Bool | mark: Char           | verdict: Str {
  unchecked      | false            | ' '                  | "Not suspect"
  suspect        | true             | '!'                  | "Suspect"
  sound          | false            | Finding.sound.key    | "Found sound"
  down           | true             | Finding.down.key     | "Found down"
  repaired       | false            | Finding.repaired.key | "Repaired"
}

pub fn Status.new(load: Load, threshold: Threshold, finding: Finding) -> Status {
  // A span needs work exactly when it's down or suspect, as in the totals and the work list.
  claim result.needs_work == (finding == :down or load.is_suspect(threshold, finding))

  match finding {
    :unchecked => if load.is_suspect(threshold, finding) { :suspect } else { :unchecked }
    :sound => :sound
    :down => :down
    :repaired => :repaired
  }
}
