// Proves that someone who hasn't been let in learns nothing about the design. Nothing calls this
// code. Add each new query, mutation or download that they could reach.
import calls { CallError, Edit, Seen }
import error
import server/backend { Tx, User }
import server/http { SignedIn }
import ../share/details { Details }
import ../share/event { Comment }
import ../share/positions { Position, Reason }
import ../share/ranges { Range }
import ../share/roles
import ./access { not_let_in }
import ./account { Me, UserName }
import ./agreement
import ./dimension { Agreement, Part, Unit }
import ./dimensions
import ./handover
import ./history
import ./limits
import ./spreadsheet
import ./state { State }

pub type Query = list | one | history(before: Text?) | milestones | names(List<Text>) | left_behind

pub type Mutation =
  | add(Details, Unit)
  | add_stack_up(Details, Unit, List<Part>)
  | update(Edit<Details>)
  | set_archived(Bool)
  | set_limits(Seen<Int>, Edit<Position?>)
  | withdraw_limits(Seen<Position?>)
  | replace_limits(leaver_id: Text, Seen<Range>)
  | narrow(Seen<Int>, Seen<Agreement?>, Range)
  | reopen(Seen<Agreement?>, Reason)
  | comment(Comment)

// ## The design
// They get the same refusal whatever is saved, so they can't even tell whether an id exists.

pub fn every_query_is_refused(db: State, user: User, query: Query, id: Text) -> Bool fails nothing {
  claim result

  is_let_in(user.role) or is_turned_away(() => match query {
    :list => { _ = dimensions.list(user, db) }
    :one => { _ = dimensions.one(user, db, id) }
    :history(before) => { _ = history.of(user, db, id, before: before) }
    :milestones => { _ = history.milestones(user, db, id) }
    :names(ids) => { _ = history.names(user, db, ids) }
    :left_behind => { _ = handover.left_behind(user, id) }
  })
}

pub fn every_mutation_is_refused(edit db: State, edit tx: Tx, mutation: Mutation, id: Text) -> Bool
    fails nothing {
  claim result

  is_let_in(tx.role) or is_turned_away(() => match mutation {
    :add(details, unit) => { _ = dimensions.add(edit db, edit tx, details, unit) }
    :add_stack_up(details, unit, parts) => {
      _ = dimensions.add_stack_up(edit db, edit tx, details, unit, parts)
    }
    :update(change) => { _ = dimensions.update(edit db, edit tx, id, change) }
    :set_archived(is_archived) => dimensions.set_archived(edit db, edit tx, id, is_archived)
    :set_limits(wording, change) => { _ = limits.set(edit db, edit tx, id, wording, change) }
    :withdraw_limits(seen) => limits.withdraw(edit db, edit tx, id, seen)
    :replace_limits(leaver_id, seen) => handover.replace(edit db, edit tx, id, leaver_id, seen)
    :narrow(wording, seen, range) => agreement.narrow(edit db, edit tx, id, wording, seen, range)
    :reopen(seen, reason) => agreement.reopen(edit db, edit tx, id, seen, reason)
    :comment(text) => history.comment(edit db, edit tx, id, text)
  })
}

pub fn the_spreadsheet_is_refused(db: State, caller: SignedIn<Text>) -> ProofOnly<Bool>
    fails nothing {
  claim result

  if is_let_in(caller.role) { return proof_only(true) }
  expected = error.forbidden(not_let_in)
  _ = spreadsheet.download(db, caller) catch refusal {
    return proof_only(identical(refusal, expected))
  }

  proof_only(false)
}

fn is_let_in(rank: Int) -> Bool { roles.with_rank(rank) is not :waiting }

fn is_turned_away(call: fn() fails CallError | error.Error) -> Bool {
  call() catch failure {
    return failure is CallError(refusal)
      and refusal == calls.forbidden(not_let_in).with_code("waiting")
  }

  false
}

// ## Their own account
// They may use these two, whose replies are the same with any other design in place of the real
// one.

pub fn their_account_shows_no_design(
  edit db: State,
  edit other: State,
  user: User,
  name: Edit<UserName>,
) -> ProofOnly<Bool> fails nothing {
  claim result

  other.names = copy db.names
  replies = account_replies(edit db, user, name)
  other_replies = account_replies(edit other, user, name)
  proof_only(identical(replies, other_replies))
}

type Outcome<T> = replied(T) | refused(CallError) | failed(error.Error)

fn account_replies(
  edit db: State,
  user: User,
  name: Edit<UserName>,
) -> (Outcome<Me>, Outcome<UserName>) {
  shown = outcome(() => account.me(user, db))
  (shown, outcome(() => account.rename(user, edit db, name)))
}

fn outcome<T>(call: fn() -> T fails CallError | error.Error) -> Outcome<T> {
  :replied(call() catch failure {
    return match failure {
      CallError(refusal) => :refused(refusal)
      error.Error(problem) => :failed(problem)
    }
  })
}
