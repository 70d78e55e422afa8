// What a form's save says that the person has seen. The server refuses it if that has changed.
import calls { CallError, Seen }
import form_state
import ../../src/agreement { Agreement }

// `agreement` is only for a form that a step or a reopening should stop.
pub data Look { wording: Int, agreement: Agreement? = none }

// `calls.deciding_on` isn't enough for this, since it takes whatever comes with the answer to any
// save, such as a sign-in or a comment, for the person's own change.
pub helper last_look(shown: Look, form_id: Text) {
  // This stays behind the screen until the person has been told of a change, or has made it.
  var seen = shown
  var is_catching_up = false

  // allow(unchecked-edit): `seen` doesn't follow a refresh.
  pub live (wording, agreement) = (Seen.of(@seen.wording), Seen.of(@seen.agreement))

  // What was shown when they began to type. Put it in the form's key, so that a reload or a return
  // to the screen doesn't put back what was typed before a change.
  pub var typed_for = shown

  task follow {
    run while not form_state.is_dirty(form_id)
    restart on shown

    @typed_for = shown
  }

  // It takes a task, since a handler keeps the `shown` from before its save was answered.
  task take_in {
    run while @is_catching_up

    @seen = shown
    @is_catching_up = false
  }

  pub fn catch_up() { @is_catching_up = true }

  // A refusal brings the screen up to date, so once they've been told, their next save goes ahead.
  pub fn catch_up_if_told(error: CallError) {
    if error.code == "changed_elsewhere" { catch_up() }
  }
}
