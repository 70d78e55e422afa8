// Stops a save once if the dimension has changed under the person, so that they look again.
//
// Each save says what they've seen, and the server refuses it if that's out of date. What they've
// seen doesn't follow the screen, since they may not notice it change. It catches up only:
// - when a save is refused for that reason, since they've then been told;
// - when the lead's own step or reopening is saved, since they made that change;
// - when the form for a step appears, since it's blank, so nothing in it was chosen earlier.
//
// `calls.deciding_on` isn't enough for this, since it takes whatever comes with the answer to any
// save, such as a sign-in or a comment, for the person's own change.
import calls { CallError, Edit, Seen }
import form_state
import ../../share/positions { Position, Reason }
import ../../share/ranges { Range }
import ../../src/agreement { Agreement }
import ../../src/limits

// `agreement` is only for the lead, whom a step or a reopening should stop too.
pub data Look { wording: Int, agreement: Agreement? = none }

// The ids of the forms in which figures are typed.
pub const limits_form_id = "limits"
pub const step_form_id = "step"

// The last two are for the lead's panel, and say whether it has a form for a step, and whether its
// dialog for reopening is open.
pub helper last_look(
  shown: Look,
  form_id: Text,
  offers_step: Bool = false,
  is_reopening: Bool = false,
) {
  var seen = shown
  var is_catching_up = false

  // allow(unchecked-edit): `seen` doesn't follow a refresh.
  live (wording, agreement) = (Seen.of(@seen.wording), Seen.of(@seen.agreement))

  // Limits reword nothing, so a rewording that comes with the answer is still to be noticed.
  pub fn save_limits(id: Text, change: Edit<Position?>) {
    await send(() => await Server.limits.set(id, @wording, change))
  }

  pub fn save_step(id: Text, range: Range) {
    await send(() => await Server.agreement.narrow(id, @wording, @agreement, range))
    @is_catching_up = true
  }

  pub fn save_reopening(id: Text, reason: Reason) {
    await send(() => await Server.agreement.reopen(id, @agreement, reason))

    // A step that was chosen before a reopening is stopped, even by the lead's own.
    if not form_state.is_dirty(form_id) { @is_catching_up = true }
  }

  fn send(call: fn() fails CallError) {
    await call() catch error {
      if error.code == "changed_elsewhere" { @is_catching_up = true }
      fail error
    }
  }

  task when_step_is_offered {
    run while offers_step

    // A reason that's being typed is still about the range that they saw.
    if not is_reopening { @is_catching_up = true }
  }

  // It takes a task, since a handler keeps the `shown` from before its save was answered.
  task catch_up {
    run while @is_catching_up

    @seen = shown
    @is_catching_up = false
  }

  // A reload or a return to the screen forgets `seen`, but would put back what was typed. So the
  // form's key has this, which is what was shown when they began to type. If the dimension has
  // changed since, the key differs, and the figures are only quoted in a notice.
  pub var typed_for = shown

  task until_they_type {
    run while not form_state.is_dirty(form_id)
    restart on shown

    @typed_for = shown
  }
}
