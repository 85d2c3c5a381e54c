// The command loop: reads each line, asks any question that it leads to, and prints the reply.
import ./decisions_file { DecisionsFile }
import ./dialog { Dialog }
import ./review { Review }
import ./saving { save_and_decide }
import ./session { Session }

pub fn converse(edit session: Session, edit dialog: Dialog, edit file: DecisionsFile?) {
  // If there's a file, every decision goes through it.
  claim before save_and_decide(_, kept, _) { (kept is none) == (old file is none) }

  // No question is dropped, or put off until after the next prompt.
  claim is_nothing_skipped()
  claim before Dialog.read_command(_, _, _) { is_nothing_skipped() }

  // No yes is lost: each is followed by an acceptance, unless that can't be saved.
  claim after Dialog.confirm(_, _) returned true {
    Review.accept returned _ or DecisionsFile.save failed _
  }

  dialog.say(session.opening())
  while dialog.read_command(session.current_name(), session.test_names) is some(line) {
    if line.is_blank() { continue }
    match session.run(line) {
      :say(text) => dialog.say(text)
      :confirm(question, choice) => {
        if dialog.confirm(question) {
          dialog.say(save_and_decide(edit session, edit file, choice))
        } else {
          dialog.say("Not accepted.")
        }
      }
      :decide(choice) => dialog.say(save_and_decide(edit session, edit file, choice))
      :finish => return
    }
  }
}

// Each line that was read has been carried out, each question that it led to has been asked, and
// each decision that needs no question has been passed on.
spec fn is_nothing_skipped() -> Bool {
  (after Dialog.read_command(_, _, _) returned some(line) {
    line.is_blank() or Session.run(_, line) called
  })
    and (after Session.run(_, _) returned :confirm(question, _) {
      Dialog.confirm(_, question) called
    })
    and after Session.run(_, _) returned :decide(choice) { save_and_decide(_, _, choice) called }
}
