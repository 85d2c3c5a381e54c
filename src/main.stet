// guardband [--decisions FILE] [--digits N] SPECS GAUGE LOT...
import cli
import io
import system
import ./decisions_file { DecisionsFile }
import ./dialog { Dialog, shield_from_ctrl_c }
import ./failure { Failed }
import ./load
import ./review { Review }
import ./saved { Lapsed }
import ./session { Choice, Session }
import ./study { Study }
import ./value { Digits }
import ./views

// Reviews guardbanded test limits, starting with the tests that lose the most yield.
data Options {
  decisions: cli.File?,  // keep the decisions in this CSV file, and resume from it
  digits: Digits?,       // round the proposed limits inward to N significant digits
  specs: cli.File,       // CSV with the columns test, min, max and optionally unit
  gauge: cli.File,       // CSV with the columns test, repeatability and optionally unit
  lots: Lots,            // CSV with a row for each part and a column for each test
}

type Lots = List<cli.File> where it.size > 0

Options is cli.Cli {
  decisions as "--decisions FILE",
  digits as "--digits N",
  specs as "SPECS",
  gauge as "GAUGE",
  lots as "LOT"
}

// Limits are accepted only if the latest question was about that test and those limits, and was
// answered yes.
claim before Review.accept(review, test, limits) {
  last Dialog.confirm(_, question) returned true
    and question == views.question(review, test, limits)
}

// One yes never serves twice: there has been a new question since each earlier acceptance.
claim before Review.accept(_, _, _) {
  after Review.accept(_, _, _) returned _ { Dialog.confirm called }
}

// They're the limits that the latest line asked for.
claim before Review.accept(review, test, limits) {
  last Dialog.read_command(_, _, _) returned some(line)
    and last Session.run(_, typed) returned :confirm(_, choice)
    and typed == line
    and choice.is_for(test, :accepted(limits, review.study.specs[test].unit))
}

// Decisions only come back, are made and are saved in the functions whose claims say when.
claim never uses Review.resume except [resume]
claim never uses Session.decide except [save_and_decide]
claim never uses DecisionsFile.save except [resume, save_and_decide]
claim never uses files except [files.read, DecisionsFile.save]

// A decision is only saved or made if the latest line asked for it, and limits only after a yes.
claim before save_and_decide(_, _, choice) {
  last Session.run(_, _) returned reply and match reply {
    :decide(asked) => asked == choice and choice.decision is not :accepted(_, _)
    :confirm(question, asked) =>
      asked == choice and last Dialog.confirm(_, answered) returned true and answered == question
    :say(_) | :finish => false
  }
}

// With --decisions, the review is given a file.
claim before converse(_, _, file) {
  every cli.read<Options>(_, _, _, _, _) returned options {
    (file is none) == (options.decisions is none)
  }
}

// It then starts from what was resumed, or else its first save would lose that.
claim before converse(session, _, file) {
  file is none or last resume returned review and review == session.review
}

// No line is carried out twice, which for `aside` would decide a second test.
claim before Session.run(_, _) {
  after Session.run(_, _) returned _ { Dialog.read_command called }
}

// Each line that was read has been carried out, each question that it led to has been asked, and
// each decision that needs no question has been passed on.
spec fn is_nothing_skipped() -> Bool {
  (after Dialog.read_command(_, _, _) returned some(line) {
    line.is_blank() or Session.run(_, line) called
  })
    and (after Session.run(_, _) returned :confirm(question, _) {
      Dialog.confirm(_, question) called
    })
    and after Session.run(_, _) returned :decide(choice) { save_and_decide(_, _, choice) called }
}

// Returns the reply. A decision is only made once it has been saved, so a failure has nothing to
// undo.
fn save_and_decide(edit session: Session, edit file: DecisionsFile?, choice: Choice) -> Text {
  require choice.test < session.review.decisions.size
  proved require session.allows(choice)
  claim (file is none) == (old file is none)

  // Either the save failed and nothing has changed, or the decision was made.
  claim if DecisionsFile.save failed _ {
    session == old session and result.starts_with("Not saved, so nothing changed: ")
  } else {
    session.review.is_only_change(old session.review, choice.test, choice.decision)
  }

  claim if choice.decision is :accepted(_, _) {
    Review.accept returned _ or DecisionsFile.save failed _
  }

  // What's saved is exactly the decisions that the engineer is then left with.
  claim every DecisionsFile.save(_, specs, decisions) returned _ {
    specs == session.review.study.specs and decisions == session.review.decisions
  }

  claim before Session.decide(_, _) { old file is none or DecisionsFile.save returned _ }

  if edit file is some(kept) {
    var decisions = copy session.review.decisions
    decisions[choice.test] = choice.decision
    failure.worded(() => kept.save(session.review.study.specs, decisions)) catch e {
      return "Not saved, so nothing changed: {e.message}"
    }
  }

  session.decide(choice)
}

fn converse(edit session: Session, edit dialog: Dialog, edit file: DecisionsFile?) {
  // If there's a file, every decision goes through it.
  claim before save_and_decide(_, kept, _) { (kept is none) == (old file is none) }

  // No question is dropped, or put off until after the next prompt.
  claim is_nothing_skipped()
  claim before Dialog.read_command(_, _, _) { is_nothing_skipped() }

  // No yes is lost: each is followed by an acceptance, unless that can't be saved.
  claim after Dialog.confirm(_, _) returned true {
    Review.accept returned _ or DecisionsFile.save failed _
  }

  dialog.say(session.opening())
  while dialog.read_command(session.current_name(), session.test_names) is some(line) {
    if line.is_blank() { continue }
    match session.run(line) {
      :say(text) => dialog.say(text)
      :confirm(question, choice) => {
        if dialog.confirm(question) {
          dialog.say(save_and_decide(edit session, edit file, choice))
        } else {
          dialog.say("Not accepted.")
        }
      }
      :decide(choice) => dialog.say(save_and_decide(edit session, edit file, choice))
      :finish => return
    }
  }
}

// Anything but a yes is a no, even a signal or input that can't be read.
fn agrees_to_drop(lapsed: [Lapsed], edit dialog: Dialog) -> Bool {
  claim if result {
    Dialog.confirm(_, views.drop_question(lapsed.size)) returned true
  }

  claim before Dialog.confirm(_, _) {
    every decision in lapsed { Dialog.say(_, views.no_longer_holds(decision)) called }
  }

  for decision in lapsed { dialog.say(views.no_longer_holds(decision)) }
  shield_from_ctrl_c(() => dialog.confirm(views.drop_question(lapsed.size))) catch _ { false }
}

spec fn is_drop_agreed(name: Str) -> Bool {
  any agrees_to_drop(lapsed, _) returned true {
    any dropped in lapsed { dropped.name == name }
  }
}

// Brings back the file's decisions, and writes it for the first time.
fn resume(take study: Study, edit file: DecisionsFile, edit dialog: Dialog) -> Review {
  // Nothing is written unless every saved decision is kept, or the engineer agreed to drop it.
  claim before DecisionsFile.save(_, specs, decisions) {
    last DecisionsFile.rows(_) returned rows and every name, row in rows {
      row is :undecided
        or (any test, target in specs {
          target.name == name and saved.is_kept(row, decisions[test])
        })
        or is_drop_agreed(name)
    }
  }

  // The limits that count as confirmed are those in the file.
  claim before Review.resume(_, rows) {
    last DecisionsFile.rows(_) returned in_file and identical(in_file, rows)
  }

  // The review starts with just what has been written.
  claim if succeeds {
    any DecisionsFile.save(_, specs, decisions) returned _ {
      specs == result.study.specs and decisions == result.decisions
    }
  }

  rows = file.rows()
  lapsed = saved.lapsed(study.specs, rows)
  if not lapsed.is_empty() and not agrees_to_drop(lapsed, edit dialog) {
    fail Failed { message: "no decision was dropped, and the decisions file is as it was" }
  }

  review = Review.resume(study, rows)
  file.save(review.study.specs, review.decisions)
  review
}

fn begin(options: Options, edit dialog: Dialog) -> (Review, DecisionsFile?) {
  lots = options.lots.map(lot => lot.path())
  study = load.study(options.specs.path(), options.gauge.path(), lots, options.digits)
  named = options.decisions else return (Review(study), none)
  var file = DecisionsFile.open(named.path())
  review = resume(study, edit file, edit dialog)
  (review, file)
}

fn main() -> u8 {
  options = cli.read<Options>("guardband") catch e { return cli.report(e) }
  var dialog = Dialog.open()
  var (review, file) = failure.worded(() => begin(options, edit dialog)) catch e {
    return io.report(2, "guardband: {system.unquoted_line(e.message)}")
  }

  var session = Session(review)
  var exit_code: u8 = 0
  shield_from_ctrl_c(() => converse(edit session, edit dialog, edit file)) catch e {
    exit_code = io.report(1, "guardband: {e}")
  }

  // However the session ended, the decisions that were made are printed.
  dialog.say("")
  Console.print(session.summary())
  exit_code
}
