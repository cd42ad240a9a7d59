// Short ways for tests to describe things.

import ./catalog { Mixture, Part }
import ./ratio { percent }

// Each part has a name, and its least and greatest percentage.
pub fn mix(name: Str, parts: [(Str, Int, Int)]) -> Mixture {
  Mixture {
    name,
    parts: parts.map(((part, low, high)) => Part.between(part, percent(low), percent(high))),
  }
}
