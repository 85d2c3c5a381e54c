// Makes a decision, once it's safely in the decisions file.
import ./decisions_file { DecisionsFile }
import ./failure
import ./review { Review }
import ./session { Choice, Session }

// Returns the reply. A decision is only made once it has been saved, so a failure has nothing to
// undo. The claims here and on `DecisionsFile.save` give what's proved of NOTES.md's rule on
// Saving.
pub fn save_and_decide(edit session: Session, edit file: DecisionsFile?, choice: Choice) -> Text {
  require choice.test < session.review.decisions.size
  proved require session.allows(choice)
  claim (file is none) == (old file is none)

  // Either the save failed and nothing has changed, or the decision was made.
  claim if DecisionsFile.save failed _ {
    session == old session and result.starts_with("Not saved, so nothing changed: ")
  } else {
    session.review.is_only_change(old session.review, choice.test, choice.decision)
  }

  // `converse` relies on this to show that no yes is lost.
  claim if choice.decision is :accepted(_, _) {
    Review.accept returned _ or DecisionsFile.save failed _
  }

  // What's saved is exactly the decisions that the engineer is then left with, and it's saved
  // first.
  claim every DecisionsFile.save(_, specs, decisions) returned _ {
    specs == session.review.study.specs and decisions == session.review.decisions
  }

  claim before Session.decide(_, _) { old file is none or DecisionsFile.save returned _ }

  if edit file is some(kept) {
    var decisions = copy session.review.decisions
    decisions[choice.test] = choice.decision
    failure.worded(() => kept.save(session.review.study.specs, decisions)) catch e {
      return "Not saved, so nothing changed: {e.message}"
    }
  }

  session.decide(choice)
}
