// Loads the study, resumes any saved review, runs the session and prints its final table.
import cli
import io
import system
import ./conversation { converse }
import ./decisions_file { DecisionsFile }
import ./dialog { Dialog, shield_from_ctrl_c }
import ./failure
import ./load
import ./options { Options }
import ./resuming { resume }
import ./review { Review }
import ./saving { save_and_decide }
import ./session { Session }

// NOTES.md's rules on Confirmation, Saving and Resuming are each claimed on one function. The
// claims here leave no way around those functions.

// Confirmation is claimed on `converse`.
claim never uses Review.accept except [converse]
claim never uses Session.run except [converse]
claim never uses save_and_decide except [converse]

// Saving is claimed on `save_and_decide`.
claim never uses Session.decide except [save_and_decide]
claim never uses DecisionsFile.save except [resume, save_and_decide]
claim never uses files except [files.read, DecisionsFile.save]

// Resuming is claimed on `resume`.
claim never uses Review.resume except [resume]

// With --decisions, the review is given a file, so Saving applies.
claim before converse(_, _, file) {
  every cli.read<Options>(_, _, _, _, _) returned options {
    (file is none) == (options.decisions is none)
  }
}

// It then starts from what was resumed, or else its first save would break Resuming.
claim before converse(session, _, file) {
  file is none or last resume returned review and review == session.review
}

fn begin(options: Options, edit dialog: Dialog) -> (Review, DecisionsFile?) {
  lots = options.lots.map(lot => lot.path())
  study = load.study(options.specs.path(), options.gauge.path(), lots, options.digits)
  named = options.decisions else return (Review(study), none)
  var file = DecisionsFile.open(named.path())
  review = resume(study, edit file, edit dialog)
  (review, file)
}

fn main() -> u8 {
  options = cli.read<Options>("guardband") catch e { return cli.report(e) }
  var dialog = Dialog.open()
  var (review, file) = failure.worded(() => begin(options, edit dialog)) catch e {
    return io.report(2, "guardband: {system.unquoted_line(e.message)}")
  }

  var session = Session(review)
  var exit_code: u8 = 0
  shield_from_ctrl_c(() => converse(edit session, edit dialog, edit file)) catch e {
    exit_code = io.report(1, "guardband: {e}")
  }

  // However the session ended, the decisions that were made are printed.
  dialog.say("")
  Console.print(session.summary())
  exit_code
}
