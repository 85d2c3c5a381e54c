// The command loop: reads each line, asks any question that it leads to, and prints the reply.
import ./decisions_file { DecisionsFile }
import ./dialog { Dialog }
import ./limits { Limits }
import ./review { Review }
import ./saving { save_and_decide }
import ./session { Choice, Session }
import ./views

// Its claims give the whole of NOTES.md's rule on Confirmation, a part at a time. What counts as a
// yes is claimed on `Dialog.confirm`, and what a line asks for on `Session.run`.
pub fn converse(edit session: Session, edit dialog: Dialog, edit file: DecisionsFile?) {
  // Confirmation: whenever I ask for limits, I'm asked about them before the next prompt.
  claim is_nothing_skipped()
  claim before Dialog.read_command(_, _, _) { is_nothing_skipped() }

  // Confirmation: no limits are accepted, or even saved, until I've said yes to just those limits,
  // for that test.
  claim before Review.accept(review, test, limits) {
    is_asked_for(review, test, limits) and is_confirmed(views.question(review, test, limits))
  }

  claim before save_and_decide(_, _, choice) { is_due(choice) }

  // Confirmation: a yes accepts them, unless they can't be saved, and never serves twice.
  claim after Dialog.confirm(_, _) returned true {
    Review.accept returned _ or DecisionsFile.save failed _
  }

  claim before Review.accept(_, _, _) {
    after Review.accept(_, _, _) returned _ { Dialog.confirm called }
  }

  // No stray changes: no line is carried out twice, which for `aside` would decide a second test.
  claim before Session.run(_, _) {
    Dialog.read_command called and after Session.run(_, _) returned _ { Dialog.read_command called }
  }

  // Saving: if there's a file, every decision goes through it.
  claim before save_and_decide(_, kept, _) { (kept is none) == (old file is none) }

  dialog.say(session.opening())
  while dialog.read_command(session.current_name(), session.test_names) is some(line) {
    if line.is_blank() { continue }
    match session.run(line) {
      :say(text) => dialog.say(text)
      :confirm(question, choice) => {
        if dialog.confirm(question) {
          dialog.say(save_and_decide(edit session, edit file, choice))
        } else {
          dialog.say("Not accepted.")
        }
      }
      :decide(choice) => dialog.say(save_and_decide(edit session, edit file, choice))
      :finish => return
    }
  }
}

// Each line that was read has been carried out, each question that it led to has been asked, and
// each decision that needs no question has been passed on.
spec fn is_nothing_skipped() -> Bool {
  (after Dialog.read_command(_, _, _) returned some(line) {
    line.is_blank() or Session.run(_, line) called
  })
    and (after Session.run(_, _) returned :confirm(question, _) {
      Dialog.confirm(_, question) called
    })
    and after Session.run(_, _) returned :decide(choice) { save_and_decide(_, _, choice) called }
}

// The latest line asked for these limits, on this test.
spec fn is_asked_for(review: Review, test: Size, limits: Limits) -> Bool {
  last Dialog.read_command(_, _, _) returned some(line)
    and last Session.run(_, typed) returned :confirm(_, choice)
    and typed == line
    and choice.is_for(test, :accepted(limits, review.study.specs[test].unit))
}

// This was the latest question, and it was answered yes.
spec fn is_confirmed(question: Str) -> Bool {
  last Dialog.confirm(_, asked) returned true and asked == question
}

// The latest line asked for this decision, and if it accepts limits, they've been confirmed.
spec fn is_due(choice: Choice) -> Bool {
  last Session.run(_, _) returned reply and match reply {
    :decide(asked) => asked == choice and choice.decision is not :accepted(_, _)
    :confirm(question, asked) => asked == choice and is_confirmed(question)
    :say(_) | :finish => false
  }
}
