// Who may do what. Queries and mutations get their rows from these functions, and don't test the
// user themselves.
import calls
import error
import server/backend { Tx, User }
import server/http { SignedIn }
import server/members { Member }
import server/private_rows { Reader }
import ../share/event { Entry }
import ../share/positions { Limits }
import ../share/roles { Role }
import ./claim_words { has_part, has_plain_parts, is_read_from, is_saved }
import ./dimension { Dimension }
import ./stack_up { StackUp }
import ./state { State, team_id }

pub type Action = comment | state_limits | agree | manage

// Returns why someone in this role may not do `action`, or none if they may. The page is sent these
// answers too, so it offers only what the server would allow.
table refusal(role: Role, action: Action) -> Str? {
  :structures or :brakes or :stowage | :state_limits or :comment     => none
  :lead                              | :agree or :manage or :comment => none
  _                                  | :comment                      => "Observers can read the discussion, but can't add to it."
  _                                  | :state_limits                 => "Only a specialist can state or change limits."
  _                                  | :agree                        => "Only a lead engineer can change the agreed range."
  _                                  | :manage                       => "Only a lead engineer can add, edit or archive a dimension."
}

pub fn allowed(role: Role) -> List<Action> {
  Action.all.filter(action => refusal(role, action) is none)
}

// A caller who has been let in. Only this module can make one, or use its Reader.
pub check Teammate { pub readonly id: Text, pub readonly role: Role, reader: Reader }
  where reader.owner == team_id

pub const not_let_in = "A lead engineer hasn't let you in yet."

// This is private so that no other module can make up a rank.
fn admit(id: Str, rank: Int) -> Teammate {
  claim succeeds == (roles.with_rank(rank) is not :waiting)

  role = roles.with_rank(rank)
  if role is :waiting { fail calls.forbidden(not_let_in).with_code("waiting") }

  Teammate { id, role, reader: private_rows.read_as(team_id) }
}

// The caller of a query.
pub fn viewer(user: User) -> Teammate { admit(user.id, user.role) }

// The caller of a plain HTTP route, such as a download.
pub fn downloader(caller: SignedIn<Text>) -> Teammate {
  admit(caller.id, caller.role) catch _ { fail error.forbidden(not_let_in) }
}

// The caller of a mutation, if they may do `action`.
pub fn writer(tx: Tx, action: Action) -> Teammate {
  teammate = admit(tx.user_id, tx.role)
  if refusal(teammate.role, action) is some(reason) { fail calls.forbidden(reason) }
  teammate
}

// Whoever is making a change, if they've been let in.
pub fn author(tx: Tx) -> Teammate? {
  claim if result is some(it) { it.id == tx.user_id } else { roles.with_rank(tx.role) is :waiting }

  admit(tx.user_id, tx.role) catch _ { return none }
}

// Someone that a mail is for. It may show them only what they could sign in and see.
pub fn recipient(member: Member) -> Teammate? {
  claim (result is none)
    == (member.disabled or member.invited or roles.with_rank(member.role) is :waiting)

  if member.disabled or member.invited { return none }
  admit(member.id, member.role) catch _ { return none }
}

// Every dimension and its id, oldest first.
pub fn Teammate.dimensions(self, db: State) -> List<(Text, Dimension)> {
  claim every (id, found) in result { identical(db.saved(id), some(found)) }
  claim every id: Text {
    db.saved(id) is none or any found in result { found.0 == id }
  }

  db.dimensions.all().to_list().filter_map(((id, row)) => (id, copy try row.read(@reader)))
}

pub fn Teammate.dimension(self, db: State, id: Str) -> Dimension {
  if db.dimensions.get(id) is some(row) and row.read(@reader) is some(found) { return found }
  fail calls.not_found("There's no such dimension.")
}

// A dimension to change or comment on.
pub fn Teammate.active_dimension(self, db: State, id: Str) -> Dimension {
  found = @dimension(db, id)
  if found.is_archived {
    fail calls.invalid("This dimension has been archived. A lead engineer can restore it.")
  }

  found
}

// `saved` with its parts, as they are in `db`.
pub fn Teammate.with_parts(self, db: State, id: Str, take saved: Dimension) -> StackUp {
  claim result.id == id and identical(result.saved, saved)
  claim is_read_from(db, saved, result.parts) and has_plain_parts(db, saved)

  parts = saved.parts.map(part => {
    found = @linked(db, part.id)
    if found.is_stack_up() or (found.is_archived and not saved.is_archived) {
      panic("the rules let no such part be saved")
    }

    stack_up.named(part, found)
  })

  StackUp { id, saved, parts }
}

// The stack-ups that this is a part of, oldest first, and archived ones too.
pub fn Teammate.stack_ups_of(self, db: State, part_id: Str) -> List<StackUp> {
  claim every whole in result { is_saved(db, whole) and has_part(whole.saved, part_id) }
  claim every id: Text {
    if has_part(db.saved(id), part_id) {
      any whole in result { whole.id == id }
    }
  }

  db.stack_up_ids(part_id).map(id => @with_parts(db, id, @linked(db, id)))
}

// A dimension whose id came from the store, and not from the caller.
pub fn Teammate.linked(self, db: State, id: Str) -> Dimension {
  claim identical(db.saved(id), some(result))

  @dimension(db, id) catch _ { panic("a dimension is never deleted") }
}

// The entries of a dimension's history that have these keys, each with its id.
pub fn Teammate.entries(self, db: State, keys: [(Text, Text)]) -> List<(Text, Entry)> {
  claim every (entry_id, found) in result {
    any key in keys { key.1 == entry_id and db.entry(key.0, key.1) == found }
  }

  claim every key in keys {
    db.entry(key.0, key.1) is none or any found in result { found.0 == key.1 }
  }

  keys.filter_map(key => (copy key.1, copy try (try db.history.get(key)).read(@reader)))
}

// Returns why this teammate may not replace limits that someone has left behind, or none if they
// may.
pub fn Teammate.refusal_to_replace(self, saved: Dimension, left: Limits) -> Str? {
  if @role.discipline != left.discipline {
    return "Only a specialist in the same discipline can replace these limits."
  }

  if saved.limits.get(@id)?.discipline == left.discipline {
    none
  } else {
    "State your own limits first."
  }
}
