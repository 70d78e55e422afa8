// Tries a change on the store's rules alone, with no mutation to refuse it first.
import server/members
import server/private_rows { Private }
import server/saved_state { Tx }
import ../share/event { Event, KnockOn }
import ../share/ranges { Range }
import ../share/roles { Role }
import ./dimension { Dimension }
import ./rules { Author }
import ./state { database, State, team_id }

// A change that's being made, and the design that it starts from.
pub data Trial { before: State, after: State, tx: Tx }

pub fn Trial.new(author: Author) -> Trial {
  Trial {
    before: State {},
    after: State {},
    tx: saved_state.fake_tx(author.id, Moment.epoch(), author.role.rank),
  }
}

// ## What it starts from

pub fn Trial.given(edit self, id: Str, take saved: Dimension) {
  @before.dimensions.put(id, Private(team_id, saved))
  @after = copy @before
}

pub fn Trial.given_edit(edit self, id: Str, change: fn(edit Dimension)) {
  @given(id, @edited(id, change))
}

// Returns the account's id.
pub fn Trial.given_account(edit self, role: Role, is_disabled: Bool = false) -> Text {
  id = members.add_account(edit @tx, "bo@example.com", members.no_password(), database).id
  members.set_role(edit @tx, id, role.rank, members.allowed_by_app(), database)
  if is_disabled {
    members.disable(edit @tx, id, members.allowed_by_app(), database)
  }

  id
}

// ## The change

pub fn Trial.save(
  edit self,
  id: Str,
  take saved: Dimension,
  event: Event,
  leaver_id: Text? = none,
  knock_on: KnockOn? = none,
) {
  @after.save(edit @tx, id, saved, event, leaver_id: leaver_id, knock_on: knock_on)
}

pub fn Trial.save_edit(
  edit self,
  id: Str,
  event: Event,
  change: fn(edit Dimension),
  knock_on: KnockOn? = none,
) {
  @save(id, @edited(id, change), event, knock_on: knock_on)
}

pub fn Trial.step(edit self, id: Str, range: Range) {
  number = (@find(id).agreement?.step else 0) + 1
  @save_edit(id, :agreed(number, range), it => { _ = it.agree(range) })
}

// Adds an entry, and leaves the dimension as it is.
pub fn Trial.record(edit self, id: Str, event: Event) { @after.record(edit @tx, id, event) }

// ## The verdict

// Returns the rule that stops the change, or "" if none does.
pub fn Trial.broken(take self) -> Text {
  saved_state.run_rules(@before, @after, edit @tx)
  "{@tx.broken_rule?.text() else ""}"
}

// The same, once `change` has been made too.
pub fn Trial.broken_by(take self, change: fn(edit Trial)) -> Text {
  change(edit self)
  @broken()
}

fn Trial.find(self, id: Str) -> Dimension {
  row = @after.dimensions.get(id) else panic("there's no such dimension")
  row.read(private_rows.read_as(team_id)) else panic("it isn't the team's")
}

fn Trial.edited(self, id: Str, change: fn(edit Dimension)) -> Dimension {
  var saved = @find(id)
  change(edit saved)
  saved
}
