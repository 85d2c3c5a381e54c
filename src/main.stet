// guardband SPECS GAUGE LOT...
import cli
import io
import system
import ./dialog { Dialog, shield_from_ctrl_c }
import ./load
import ./review { Review }
import ./session { Session }
import ./views

// Reviews guardbanded test limits, starting with the tests that lose the most yield.
data Options {
  specs: cli.File,  // CSV with the columns test, min, max and optionally unit
  gauge: cli.File,  // CSV with the columns test, repeatability and optionally unit
  lots: Lots,       // CSV with a row for each part and a column for each test
}

type Lots = List<cli.File> where it.size > 0

Options is cli.Cli { specs as "SPECS", gauge as "GAUGE", lots as "LOT" }

// Limits are accepted only if the latest question was about that test and those limits, and was
// answered yes.
claim before Review.accept(review, test, limits) {
  last Dialog.confirm(_, question) returned true
    and question == views.question(review, test, limits)
}

// One yes never serves twice: there has been a new question since each earlier acceptance.
claim before Review.accept(_, _, _) {
  after Review.accept(_, _, _) returned _ { Dialog.confirm called }
}

// They're the limits that the latest line asked for.
claim before Review.accept(_, test, limits) {
  last Dialog.read_command(_, _, _) returned some(line)
    and last Session.run(_, typed) returned :confirm(_, choice)
    and typed == line
    and choice.is_for(test, :accepted(limits))
}

// No line is carried out twice, which for `aside` would decide a second test.
claim before Session.run(_, _) {
  after Session.run(_, _) returned _ { Dialog.read_command called }
}

// Each line that was read has been carried out, each question that it led to has been asked, and
// each decision that needs no question has been made.
spec fn is_nothing_skipped() -> Bool {
  (after Dialog.read_command(_, _, _) returned some(line) {
    line.is_blank() or Session.run(_, line) called
  })
    and (after Session.run(_, _) returned :confirm(question, _) {
      Dialog.confirm(_, question) called
    })
    and after Session.run(_, _) returned :decide(choice) { Session.decide(_, choice) called }
}

fn converse(edit session: Session, edit dialog: Dialog) {
  // No question is dropped, or put off until after the next prompt.
  claim is_nothing_skipped()
  claim before Dialog.read_command(_, _, _) { is_nothing_skipped() }

  // No yes is lost: each is followed by an acceptance.
  claim after Dialog.confirm(_, _) returned true { Review.accept returned _ }

  dialog.say(session.opening())
  while dialog.read_command(session.current_name(), session.test_names) is some(line) {
    if line.is_blank() { continue }
    match session.run(line) {
      :say(text) => dialog.say(text)
      :confirm(question, choice) => {
        is_confirmed = dialog.confirm(question)
        dialog.say(if is_confirmed { session.decide(choice) } else { "Not accepted." })
      }
      :decide(choice) => dialog.say(session.decide(choice))
      :finish => return
    }
  }
}

fn main() -> u8 {
  options = cli.read<Options>("guardband") catch e { return cli.report(e) }
  study = load.study(
    options.specs.path(),
    options.gauge.path(),
    options.lots.map(lot => lot.path()),
  ) catch e {
    return io.report(2, "guardband: {system.unquoted_line(e.message)}")
  }

  var session = Session(Review(study)), dialog = Dialog.open()
  var exit_code: u8 = 0
  shield_from_ctrl_c(() => converse(edit session, edit dialog)) catch e {
    exit_code = io.report(1, "guardband: {e}")
  }

  // However the session ended, the decisions that were made are printed.
  dialog.say("")
  Console.print(session.summary())
  exit_code
}
