// The tests and the measured parts, and the yields that follow from them. A test is named by its
// position in `specs`.
import ./limits { Limits, Spec, is_within }
import ./value { Digits, Value }

// One part's measurement on each test, or none where it wasn't measured.
pub data Part { measurements: List<Value?> }

// `digits` is how many the proposed limits are rounded to, or none to leave them exact.
pub data Study { specs: List<Spec>, parts: List<Part>, digits: Digits? = none }
  where every part in parts { part.measurements.size == specs.size }

// The fraction `passing / parts`, kept as counts so that nothing is rounded until it's printed.
pub data Yield { passing: Size, parts: Size }

// `lost` is the number of parts within the test's spec that its proposed limits would reject.
pub data Loss { test: Size, lost: Int }

pub spec fn is_measured_within(part: Part, test: Int, limits: Limits) -> Bool {
  part.measurements.get(test) is some(some(measurement)) and is_within(measurement, limits)
}

pub spec fn is_within_all(part: Part, limits: [Limits]) -> Bool {
  is_measured = any measurement in part.measurements { measurement is not none }
  is_measured and every test, test_limits in limits {
    part.measurements.get(test) == some(none) or is_measured_within(part, test, test_limits)
  }
}

pub spec fn Study.count_within(self, test: Int, limits: Limits) -> Int {
  @parts.count(part => is_measured_within(part, test, limits))
}

fn Part.passes(self, test: Size, limits: Limits) -> Bool {
  require test < @measurements.size
  claim result == is_measured_within(self, test, limits)

  @measurements[test] is some(measurement) and limits.passes(measurement)
}

fn Part.passes_all(self, limits: [Limits]) -> Bool {
  require limits.size == @measurements.size
  claim result == is_within_all(self, limits)

  for test, measurement in @measurements {
    if measurement is not none and not @passes(test, limits[test]) { return false }
  }

  @measurements.any(measurement => measurement is not none)
}

// The ranking, the card and the commands all get a test's proposed limits here.
pub fn Study.proposed(self, test: Size) -> Limits {
  require test < @specs.size

  @specs[test].proposed(@digits)
}

pub fn Study.yield_at(self, test: Size, limits: Limits) -> Yield {
  require test < @specs.size
  claim result.passing == @count_within(test, limits) and result.parts == @parts.size

  Yield { passing: @parts.count(part => part.passes(test, limits)), parts: @parts.size }
}

// The yield of all the tests together, given each one's limits.
pub fn Study.total_yield(self, limits: [Limits]) -> Yield {
  require limits.size == @specs.size
  claim result.passing == @parts.count(part => is_within_all(part, limits))
  claim result.parts == @parts.size

  Yield { passing: @parts.count(part => part.passes_all(limits)), parts: @parts.size }
}

pub fn Study.unmeasured(self, test: Size) -> Size {
  require test < @specs.size

  @parts.count(part => part.measurements[test] is none)
}

// Every test, with the largest loss first. Ties keep the order of `specs`.
pub fn Study.ranking(self) -> List<Loss> {
  claim result.size == @specs.size
  claim every test in 0..@specs.size {
    any loss in result { loss.test == test }
  }

  claim every loss in result { loss.test < @specs.size and @is_yield_loss(loss) }
  claim every above in 0..result.size {
    every below in above..result.size { result[above].lost >= result[below].lost }
  }

  claim every below in 0..result.size {
    every above in 0..below {
      if result[above].lost == result[below].lost { result[above].test < result[below].test }
    }
  }

  var losses = List.filled_by(@specs.size, test => @loss(test))
  losses.sort_by_int(loss => -loss.lost)
  losses
}

pub spec fn Study.is_yield_loss(self, loss: Loss) -> Bool {
  target = @specs.get(loss.test) else return false
  loss.lost
    == @count_within(loss.test, target.limits()) - @count_within(loss.test, @proposed(loss.test))
}

fn Study.loss(self, test: Size) -> Loss {
  require test < @specs.size
  claim result.test == test and @is_yield_loss(result)

  at_spec = @yield_at(test, @specs[test].limits())
  at_proposed = @yield_at(test, @proposed(test))
  Loss { test, lost: at_spec.passing - at_proposed.passing }
}

// SPEC.md ranks both by yield loss and by the good parts that are rejected. They're the same count.
pub proof fn loss_is_good_parts_rejected(study: Study, loss: Loss) {
  require loss.test < study.specs.size, study.is_yield_loss(loss)

  spec target = study.specs[loss.test]
  spec proposed = study.proposed(loss.test)
  claim loss.lost == study.parts.count(
    part => is_measured_within(part, loss.test, target.limits())
      and not is_measured_within(part, loss.test, proposed)
  )
}
