// Which tests a whole name or a fragment finds, both in a command and for Tab.
import server/scenarios
import ./completion { complete }
import ./helpers/tool { expect_transcript, study_files, with_study }

const sample: List<Text> = ["IDD_SLEEP", "IDD", "Vout 3.3", "fT", "FT"]

expect find(sample, each("IDD", "idd", "Idd")) == :one(1)
expect find(sample, each("slp", "IDD_S")) == :one(0)
expect find(sample, each("Vout 3.3", "v33")) == :one(2)
expect find(sample, "FT") == :one(4)
expect find(sample, "ft") is :several([_, _])
expect find(sample, "id") == :several([1, 0])
expect find(sample, "gain") == :nothing
expect find(["IDD_SLEEP", "Idd_active"], "Idd") is :several([_, _])
expect find(["ΔVth_max", "ΔVth", "Δvth_min"], each("Δvth", "ΔVTH", "δvth")) == :one(1)

expect starts_with_other(sample, "IDD", each("idd_sleep", "vout  3.3 drifts", "ft is low"))
expect not starts_with_other(sample, "IDD", each("idd", "Vout 3.35", "Vout", "fT, too", "see fT"))
expect not starts_with_other(sample, "fT", "FT is low")

// The ways to write one letter. Greek has two small sigmas, and the micro sign is a small mu.
const spellings: List<List<Text>> = [
  ["v", "V"],
  ["i", "I"],
  ["é", "É"],
  ["δ", "Δ"],
  ["σ", "ς", "Σ"],
  ["\u{b5}", "μ", "Μ"],
  ["ω", "Ω", "\u{2126}"],
  ["_"],
]

type Letter = Int where 0 <= it < 8
type Word = List<(Letter, u8)> where 1 <= it.size <= 4

// Each `shift` writes the same letters in other cases.
fn written(word: [(Letter, u8)], shift: Int) -> Text {
  word
    .map(((letter, case)) => spellings[letter][(Int(case) + shift) % spellings[letter].size])
    .join("")
}

fn has_in_order(name: [(Letter, u8)], fragment: [(Letter, u8)]) -> Bool {
  var found = 0
  for (letter, _) in name {
    if fragment.get(found) is some((wanted, _)) and letter == wanted { found += 1 }
  }

  found == fragment.size
}

test "Tab and commands find the tests that have the typed letters, in whatever case" (
  others: List<Word>,
  fragment: Word,
  shift: u8,
) {
  words = others + [fragment]
  test_names = words.map(word => written(word, 0))
  typed = written(fragment, shift)
  expected = words.filter(word => has_in_order(word, fragment)).map(word => written(word, 0))
  expect complete(test_names, "show {typed}").candidates.sorted() == expected.sorted()

  // With a suffix, no name is whole, so a command has the same tests to choose from.
  found = match find(test_names.map(name => "{name}9"), typed) {
    :one(_) => 1
    :several(tests) => tests.size
    :nothing => 0
  }

  expect found == expected.size
}

// Few letters make it likely that a name has a fragment's letters, but in another order.
table Key | typed: Str | letter: Letter? {
  v       | "v"        | 0
  i       | "I"        | 1
  line    | "_"        | 7
  space   | " "        | none
  tab     | "\t"       | none
}

type Keys = List<Key> where 1 <= it.size <= 6

fn spelled(keys: [Key]) -> Text { keys.map(key => key.typed).join("").trim() }

fn letters(keys: [Key]) -> List<(Letter, u8)> {
  keys.filter_map(key => key.letter.map(letter => (letter, u8(0))))
}

test "a fragment finds just the names that have its letters in order, however it's spaced" (
  words: List<Keys>,
  fragment: Keys,
) {
  // With a suffix, no name is whole.
  test_names = words.map(word => "{spelled(word)}9")
  expected = List
    .filled_by(words.size, at => Size(at))
    .filter(at => has_in_order(letters(words[at]), letters(fragment)))
  expect complete(test_names, "show {spelled(fragment)}").candidates.sorted()
    == expected.map(at => test_names[at]).sorted()

  match find(test_names, spelled(fragment)) {
    :one(test) => expect expected == [test]
    :several(tests) => expect tests.size > 1 and tests.sorted() == expected
    :nothing => expect expected == []
  }
}

test "a whole name wins over one that only differs in its spaces" (others: List<Keys>, name: Keys) {
  whole = "I{spelled(name)}v"
  test_names = [whole.replace(" ", "")] + others.map(other => spelled(other)) + [whole]
  expect complete(test_names, "show {whole}").candidates.first() == whole
  expect find(test_names, whole) is :one(test) and test_names[test] == whole
}

test "a TEST with spaces only finds a name that has its words in that order" with scenarios {
  with_study(
    "test,min,max,unit\nXTALK CH1 to CH2,,-60,dB\nXTALK CH2 to CH1,,-60,dB\nPSRR VDD VOUT,60,,dB\nIDD_SLEEP,,2.5,uA\n",
    "test,repeatability\nXTALK CH1 to CH2,1\nXTALK CH2 to CH1,1\nPSRR VDD VOUT,1\nIDD_SLEEP,0.2\n",
    "XTALK CH1 to CH2,XTALK CH2 to CH1,PSRR VDD VOUT,IDD_SLEEP\n-70,-70,65,2\n-70,-70,60.5,2\n",
    () => {
      expect_transcript(
        study_files,
        "lower 62\ny\nreopen PSRR VOUT VDD\nshow CH2 to CH1\nshow idd slp\naccept slp idd\n",
        0,
        """
          Loaded 4 tests and 2 parts. Type help for the commands.

          #  Test              Parts lost  At spec  At proposed  Decision
          1  PSRR VDD VOUT              1  100.00%       50.00%  undecided
          2  XTALK CH1 to CH2           0  100.00%      100.00%  undecided
          3  XTALK CH2 to CH1           0  100.00%      100.00%  undecided
          4  IDD_SLEEP                  0  100.00%      100.00%  undecided

          PSRR VDD VOUT: rank 1 of 4, guardband 1 dB
                      Lower  Upper  Passing    Yield      Change
            Spec         60   none      2/2  100.00%
            Proposed     61   none      1/2   50.00%  -50.00 pts
          PSRR VDD VOUT> lower 62
          Accept PSRR VDD VOUT from 62 dB up, for a yield of 50.00% (-50.00 pts)? [y/N] y
          Accepted PSRR VDD VOUT from 62 dB up.

          XTALK CH1 to CH2: rank 2 of 4, guardband 1 dB
                      Lower  Upper  Passing    Yield    Change
            Spec       none    -60      2/2  100.00%
            Proposed   none    -61      2/2  100.00%  0.00 pts
          XTALK CH1 to CH2> reopen PSRR VOUT VDD
          No test matches "PSRR VOUT VDD".
          XTALK CH1 to CH2> show CH2 to CH1

          XTALK CH2 to CH1: rank 3 of 4, guardband 1 dB
                      Lower  Upper  Passing    Yield    Change
            Spec       none    -60      2/2  100.00%
            Proposed   none    -61      2/2  100.00%  0.00 pts
          XTALK CH2 to CH1> show idd slp

          IDD_SLEEP: rank 4 of 4, guardband 0.2 uA
                      Lower  Upper  Passing    Yield    Change
            Spec       none    2.5      2/2  100.00%
            Proposed   none    2.3      2/2  100.00%  0.00 pts
          IDD_SLEEP> accept slp idd
          No test matches "slp idd".

          Test           Decision  Lower  Upper  Unit  At spec     Now      Change  Note
          PSRR VDD VOUT  accepted     62   none  dB    100.00%  50.00%  -50.00 pts
          Undecided, and left at spec limits: 3 tests
          Total yield at spec: 100.00% (2/2)
          Total yield now:     50.00% (1/2)
          Total yield change:  -50.00 pts

          """,
      )
    },
  )
}

test "case chooses between whole names, and a fragment ignores accents" with scenarios {
  with_study(
    "test,min,max,unit\nfT,20,,GHz\nFT,0,5,ns\nDÉLAI_MAX,,8,ns\n",
    "test,repeatability\nfT,1\nFT,0.5\nDÉLAI_MAX,0.25\n",
    "fT,FT,DÉLAI_MAX\n25,2,6\n20.5,3,7\n",
    () => {
      expect_transcript(study_files, "show ft\nshow FT\nshow delai\nshow fT\n", 0, """
        Loaded 3 tests and 2 parts. Type help for the commands.

        #  Test       Parts lost  At spec  At proposed  Decision
        1  fT                  1  100.00%       50.00%  undecided
        2  FT                  0  100.00%      100.00%  undecided
        3  DÉLAI_MAX           0  100.00%      100.00%  undecided

        fT: rank 1 of 3, guardband 1 GHz
                    Lower  Upper  Passing    Yield      Change
          Spec         20   none      2/2  100.00%
          Proposed     21   none      1/2   50.00%  -50.00 pts
        fT> show ft
        2 tests match "ft": fT, FT
        fT> show FT

        FT: rank 2 of 3, guardband 0.5 ns
                    Lower  Upper  Passing    Yield    Change
          Spec          0      5      2/2  100.00%
          Proposed    0.5    4.5      2/2  100.00%  0.00 pts
        FT> show delai

        DÉLAI_MAX: rank 3 of 3, guardband 0.25 ns
                    Lower  Upper  Passing    Yield    Change
          Spec       none      8      2/2  100.00%
          Proposed   none   7.75      2/2  100.00%  0.00 pts
        DÉLAI_MAX> show fT

        fT: rank 1 of 3, guardband 1 GHz
                    Lower  Upper  Passing    Yield      Change
          Spec         20   none      2/2  100.00%
          Proposed     21   none      1/2   50.00%  -50.00 pts

        Undecided, and left at spec limits: 3 tests
        Total yield at spec: 100.00% (2/2)
        Total yield now:     100.00% (2/2)
        Total yield change:  0.00 pts

        """)
    },
  )
}
