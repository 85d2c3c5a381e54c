// guardband [--decisions FILE] [--digits N] SPECS GAUGE LOT...
import cli
import ./value { Digits }

// Reviews guardbanded test limits, starting with the tests that lose the most yield.
pub data Options {
  decisions: cli.File?,  // keep the decisions in this CSV file, and resume from it
  digits: Digits?,       // round the proposed limits inward to N significant digits
  specs: cli.File,       // CSV with the columns test, min, max and optionally unit
  gauge: cli.File,       // CSV with the columns test, repeatability and optionally unit
  lots: Lots,            // CSV with a row for each part and a column for each test
}

type Lots = List<cli.File> where it.size > 0

Options is cli.Cli {
  decisions as "--decisions FILE",
  digits as "--digits N",
  specs as "SPECS",
  gauge as "GAUGE",
  lots as "LOT"
}
