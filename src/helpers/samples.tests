// Values that the tests of several modules are built from.
import ../limits { Guardband, Limits, Spec }
import ../study { Part, Study }
import ../value { Figure }

pub fn figure(text: Str) -> Figure { value.read_figure(text) else panic("not a figure") }

// An empty text leaves that side open.
pub fn side(text: Str) -> Figure? {
  if text.is_empty() { none } else { figure(text) }
}

pub fn between(lower: Str, upper: Str) -> Limits {
  Limits { lower: side(lower), upper: side(upper) }
}

pub fn spec_of(name: Str, minimum: Str, maximum: Str, guardband: Str) -> Spec {
  Spec { name, min: side(minimum), max: side(maximum), guardband: Guardband(figure(guardband)) }
}

// Each row is one part's measurements, with commas between them.
pub fn study_of(specs: [Spec], rows: [Str]) -> Study {
  parts =
    rows.map(row => Part { measurements: row.split(',').map(cell => value.read_measurement(cell)) })

  Study { specs: copy specs, parts }
}

// The proposed limits are 1 to 9 for VREF, up to 8 for IDD, and 2 to 8 for VOUT.
pub fn three_tests() -> Study {
  study_of(
    [
      spec_of("VREF", "0", "10", "1"),
      spec_of("IDD", "", "10", "2"),
      spec_of("VOUT", "0", "10", "2"),
    ],
    ["5,5,5", "5,9,1", "5,5,9", "5,,10", "11,,"],
  )
}

pub fn specs_in_units() -> List<Spec> {
  [
    Spec { ..spec_of("VREF", "1.188", "1.212", "8e-4"), unit: "V" },
    Spec { ..spec_of("IDD", "", "2.50", "0.2"), unit: "uA" },
    Spec { ..spec_of("GAIN", "58", "", "1"), unit: "dB" },
  ]
}
