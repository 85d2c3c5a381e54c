// The studies that the tests of several subjects run main on.
import ./tool { with_study, with_tool }

// The arguments for the files of `with_three_tests`.
pub const two_lots = "specs.csv gauge.csv a.csv b.csv"

// They're ranked VOUT, IDD, VREF.
pub fn with_three_tests(scene: fn()) {
  with_tool(
    [
      ("specs.csv", "test,min,max,unit\nVREF,0,10,V\nIDD,,10,mA\nVOUT,0,10,V\n"),
      ("gauge.csv", "test,repeatability\nVREF,1\nIDD,2\nVOUT,2\n"),
      ("a.csv", "part,VREF,IDD,VOUT\n1,5,5,5\n2,5,9,1\n3,5,5,9\n"),
      ("b.csv", "VOUT,IDD,VREF\n10,,5\n,,11\n"),
    ],
    scene,
  )
}

// They're ranked IDD, VREF, GAIN, ILEAK. The decisions files below are for this study.
pub fn with_four_tests(scene: fn()) {
  with_study(
    "test,min,max,unit\nVREF,1.18,1.22,V\nIDD,,2.5,uA\nGAIN,58,,dB\nILEAK,,100,nA\n",
    "test,repeatability\nVREF,0.005\nIDD,0.2\nGAIN,1\nILEAK,5\n",
    ten_parts,
    scene,
  )
}

pub const ten_parts = """
  part,VREF,IDD,GAIN,ILEAK
  1,1.2,2,60,40
  2,1.183,2.1,61,42
  3,1.217,2.35,62,50
  4,1.2,2.4,60,97
  5,1.188,2.45,58.5,45
  6,1.205,2.25,63,44
  7,1.2,1.9,60,41
  8,1.199,2.6,61,43
  9,1.201,2,59,47
  10,1.21,2.2,64,46
  """

pub const heading_row = "test,decision,lower,upper,unit,note\n"

pub const undecided = """
  test,decision,lower,upper,unit,note
  VREF,undecided,1.18,1.22,V,
  IDD,undecided,,2.5,uA,
  GAIN,undecided,58,,dB,
  ILEAK,undecided,,100,nA,

  """

// The file in which only IDD is decided, and has this row.
pub fn with_idd(row: Str) -> Text { undecided.replace("IDD,undecided,,2.5,uA,", "IDD,{row}") }

// Only GAIN's decision still holds.
pub const outdated = "{heading_row}IDD,accepted,,2.4,uA,\nGAIN,set aside,,,,later\n"
