// Loads the study, resumes any saved review, runs the session and prints its final table.
import cli
import io
import system
import ./conversation { converse }
import ./decisions_file { DecisionsFile }
import ./dialog { Dialog, shield_from_ctrl_c }
import ./failure
import ./load
import ./options { Options }
import ./resuming { resume }
import ./review { Review }
import ./saving { save_and_decide }
import ./session { Session }
import ./views

// Limits are accepted only if the latest question was about that test and those limits, and was
// answered yes.
claim before Review.accept(review, test, limits) {
  last Dialog.confirm(_, question) returned true
    and question == views.question(review, test, limits)
}

// One yes never serves twice: there has been a new question since each earlier acceptance.
claim before Review.accept(_, _, _) {
  after Review.accept(_, _, _) returned _ { Dialog.confirm called }
}

// They're the limits that the latest line asked for.
claim before Review.accept(review, test, limits) {
  last Dialog.read_command(_, _, _) returned some(line)
    and last Session.run(_, typed) returned :confirm(_, choice)
    and typed == line
    and choice.is_for(test, :accepted(limits, review.study.specs[test].unit))
}

// Decisions only come back, are made and are saved in the functions whose claims say when.
claim never uses Review.resume except [resume]
claim never uses Session.decide except [save_and_decide]
claim never uses DecisionsFile.save except [resume, save_and_decide]
claim never uses files except [files.read, DecisionsFile.save]

// A decision is only saved or made if the latest line asked for it, and limits only after a yes.
claim before save_and_decide(_, _, choice) {
  last Session.run(_, _) returned reply and match reply {
    :decide(asked) => asked == choice and choice.decision is not :accepted(_, _)
    :confirm(question, asked) =>
      asked == choice and last Dialog.confirm(_, answered) returned true and answered == question
    :say(_) | :finish => false
  }
}

// With --decisions, the review is given a file.
claim before converse(_, _, file) {
  every cli.read<Options>(_, _, _, _, _) returned options {
    (file is none) == (options.decisions is none)
  }
}

// It then starts from what was resumed, or else its first save would lose that.
claim before converse(session, _, file) {
  file is none or last resume returned review and review == session.review
}

// No line is carried out twice, which for `aside` would decide a second test.
claim before Session.run(_, _) {
  after Session.run(_, _) returned _ { Dialog.read_command called }
}

fn begin(options: Options, edit dialog: Dialog) -> (Review, DecisionsFile?) {
  lots = options.lots.map(lot => lot.path())
  study = load.study(options.specs.path(), options.gauge.path(), lots, options.digits)
  named = options.decisions else return (Review(study), none)
  var file = DecisionsFile.open(named.path())
  review = resume(study, edit file, edit dialog)
  (review, file)
}

fn main() -> u8 {
  options = cli.read<Options>("guardband") catch e { return cli.report(e) }
  var dialog = Dialog.open()
  var (review, file) = failure.worded(() => begin(options, edit dialog)) catch e {
    return io.report(2, "guardband: {system.unquoted_line(e.message)}")
  }

  var session = Session(review)
  var exit_code: u8 = 0
  shield_from_ctrl_c(() => converse(edit session, edit dialog, edit file)) catch e {
    exit_code = io.report(1, "guardband: {e}")
  }

  // However the session ended, the decisions that were made are printed.
  dialog.say("")
  Console.print(session.summary())
  exit_code
}
