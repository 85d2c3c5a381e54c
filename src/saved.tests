import ./samples { between, spec_of }

fn specs() -> List<Spec> {
  [
    Spec { ..spec_of("VREF", "1.188", "1.212", "8e-4"), unit: "V" },
    Spec { ..spec_of("IDD", "", "2.50", "0.2"), unit: "uA" },
    Spec { ..spec_of("GAIN", "58", "", "1"), unit: "dB" },
  ]
}

test "every test gets a row, with the limits that are in force" {
  decisions: List<Decision> = [
    :accepted(between("1.1888", "1.2112")),
    :set_aside("noisy, redo"),
    :undecided,
  ]
  expect written(specs(), decisions) == """
    test,decision,lower,upper,unit,note
    VREF,accepted,1.1888,1.2112,V,
    IDD,set aside,,2.5,uA,"noisy, redo"
    GAIN,undecided,58,,dB,

    """
}
