// Values that the tests of several modules are built from.
import ./limits { Guardband, Limits, Spec }
import ./value { Figure }

pub fn figure(text: Str) -> Figure { value.read_figure(text) else panic("not a figure") }

// An empty text leaves that side open.
pub fn side(text: Str) -> Figure? {
  if text.is_empty() { none } else { figure(text) }
}

pub fn between(lower: Str, upper: Str) -> Limits {
  Limits { lower: side(lower), upper: side(upper) }
}

pub fn spec_of(name: Str, minimum: Str, maximum: Str, guardband: Str) -> Spec {
  Spec { name, min: side(minimum), max: side(maximum), guardband: Guardband(figure(guardband)) }
}
