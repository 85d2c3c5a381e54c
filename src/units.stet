// Units of measure. They're compared as they're written, and never converted.

// A test or a limit that has no unit has none, and never an empty one.
pub type Unit = Text where not it.is_empty()

// Returns both units if they contradict each other. One that's missing contradicts nothing.
pub fn clash(first: Unit?, second: Unit?) -> (Unit, Unit)? {
  (some(one), some(other)) = (first, second) else return none
  if one == other { none } else { (one, other) }
}
