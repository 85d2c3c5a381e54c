// guardband SPECS GAUGE LOT...
import cli
import io
import system
import ./load
import ./review { Review }
import ./views

// Reviews guardbanded test limits, starting with the tests that lose the most yield.
data Options {
  specs: cli.File,  // CSV with the columns test, min, max and optionally unit
  gauge: cli.File,  // CSV with the columns test and repeatability
  lots: Lots,       // CSV with a row for each part and a column for each test
}

type Lots = List<cli.File> where it.size > 0

Options is cli.Cli { specs as "SPECS", gauge as "GAUGE", lots as "LOT" }

fn main() -> u8 {
  options = cli.read<Options>("guardband") catch e { return cli.report(e) }
  study = load.study(
    options.specs.path(),
    options.gauge.path(),
    options.lots.map(lot => lot.path()),
  ) catch e {
    return io.report(2, "guardband: {system.unquoted_line(e.message)}")
  }

  review = Review(study)
  Console.print(views.overview(review))
  Console.print(views.ranking(review, 10))
  0
}
