// Starts a review from the decisions file, and asks before it drops what no longer holds.
import ./decisions_file { DecisionsFile }
import ./dialog { Dialog, shield_from_ctrl_c }
import ./failure { Failed }
import ./review { Review }
import ./saved { Lapsed }
import ./study { Study }
import ./views

// Brings back the file's decisions, and writes it for the first time. The claims here and in
// saved.stet give what's proved of NOTES.md's rule on Resuming.
pub fn resume(take study: Study, edit file: DecisionsFile, edit dialog: Dialog) -> Review {
  // Nothing is written unless every saved decision is kept, or the engineer agreed to drop it.
  claim before DecisionsFile.save(_, specs, decisions) {
    last DecisionsFile.rows(_) returned rows and every name, row in rows {
      row is :undecided
        or (any test, target in specs {
          target.name == name and saved.is_kept(row, decisions[test])
        })
        or is_drop_agreed(name)
    }
  }

  // The limits that count as confirmed are those in the file.
  claim before Review.resume(_, rows) {
    last DecisionsFile.rows(_) returned in_file and identical(in_file, rows)
  }

  // The review starts with just what has been written.
  claim if succeeds {
    any DecisionsFile.save(_, specs, decisions) returned _ {
      specs == result.study.specs and decisions == result.decisions
    }
  }

  rows = file.rows()
  lapsed = saved.lapsed(study.specs, rows)
  if not lapsed.is_empty() and not agrees_to_drop(lapsed, edit dialog) {
    fail Failed { message: "no decision was dropped, and the decisions file is as it was" }
  }

  review = Review.resume(study, rows)
  file.save(review.study.specs, review.decisions)
  review
}

// Anything but a yes is a no, even a signal or input that can't be read.
fn agrees_to_drop(lapsed: [Lapsed], edit dialog: Dialog) -> Bool {
  claim if result {
    Dialog.confirm(_, views.drop_question(lapsed.size)) returned true
  }

  claim before Dialog.confirm(_, _) {
    every decision in lapsed { Dialog.say(_, views.no_longer_holds(decision)) called }
  }

  for decision in lapsed { dialog.say(views.no_longer_holds(decision)) }
  shield_from_ctrl_c(() => dialog.confirm(views.drop_question(lapsed.size))) catch _ { false }
}

spec fn is_drop_agreed(name: Str) -> Bool {
  any agrees_to_drop(lapsed, _) returned true {
    any dropped in lapsed { dropped.name == name }
  }
}
