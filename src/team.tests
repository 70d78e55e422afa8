// A team for scenes to use, and the calls that its pages would send. A name that ends in "ing" only
// makes the call, for a scene that sends it late, in a race or as someone else.
import calls { Edit, ExportCall, Seen }
import test_tabs { css }
import server/scenarios { TestClient }
import ../share/details { Details }
import ../share/positions { Position }
import ../share/ranges { Range, Value }
import ../share/roles { Role }
import ../share/status { Status }
import ./account { signed_in }
import ./agreement
import ./dimensions
import ./handover
import ./history
import ./limits
import ./people { id_of, invited }
import ./summary { Summary }

pub data Team { lead: TestClient, sam: TestClient, bea: TestClient, tom: TestClient }

// Sam is in structures, Bea in brakes and Tom in stowage.
pub fn gather() -> Team {
  Team {
    lead: signed_in("lead"),
    sam: invited("Sam", :structures).0,
    bea: invited("Bea", :brakes).0,
    tom: invited("Tom", :stowage).0,
  }
}

pub fn Team.specialists(self) -> List<TestClient> { [@sam, @bea, @tom] }

pub fn Team.set_role(self, name: Str, role: Role) {
  @lead.send(Server.people.set_role(id_of(@lead, name), role))
}

pub fn Team.set_disabled(self, name: Str, is_disabled: Bool) {
  @lead.send(Server.people.set_disabled(id_of(@lead, name), is_disabled))
}

// ## Dimensions

pub fn details_of(name: Str) -> Details {
  Details { name, description: "", asked: [:structures, :brakes, :stowage] }
}

pub fn adding(name: Str) -> ExportCall<Text> { Server.dimensions.add(details_of(name), "mm") }

// Returns the id of a new dimension, which nobody has limits on.
pub fn Team.add(self, name: Str) -> Text { @lead.send(adding(name)) }

// The same, for one on which all three specialists have these limits.
pub fn Team.add_accepting(self, name: Str, low: Value, high: Value) -> Text {
  id = @add(name)
  @set_all_limits(id, low, high)
  id
}

// The same, for one whose limits overlap from 410 to 430.
pub fn Team.add_with_limits(self, name: Str) -> Text {
  id = @add(name)
  set_limits(@sam, id, 400, 450)
  set_limits(@bea, id, 410, 500)
  set_limits(@tom, id, 380, 430)
  id
}

// Returns the id of a new "Axle diameter", on which Bea is 5 short of Sam.
pub fn Team.add_in_conflict(self) -> Text {
  id = @add("Axle diameter")
  set_limits(@sam, id, 140, 160)
  set_limits(@tom, id, 100, 170)
  _ = @bea.send(setting(@bea, id, position(120, 135, "The torque tube slides over it.")))
  id
}

// Returns the id of a new "Track", on which everyone accepts 100 to 200, and 120 to 180 is agreed.
pub fn Team.add_agreed_track(self) -> Text {
  id = @add_accepting("Track", 100, 200)
  @narrow(id, 120, 180)
  id
}

pub fn Team.update(self, id: Str, take details: Details) {
  _ = @lead.send(Server.dimensions.update(id, Edit.of(look(@lead, id).details, details)))
}

pub fn Team.rename(self, id: Str, name: Str) {
  @update(id, Details { ..look(@lead, id).details, name })
}

pub fn Team.describe(self, id: Str, description: Str) {
  @update(id, Details { ..look(@lead, id).details, description })
}

pub fn Team.set_archived(self, id: Str, is_archived: Bool) {
  @lead.send(Server.dimensions.set_archived(id, is_archived))
}

// ## Limits

pub fn position(low: Value, high: Value, reason: Str = "It has to fit.") -> Position {
  Position { range: Range { low, high }, reason }
}

pub fn setting(teammate: TestClient, id: Str, take typed: Position) -> ExportCall<Position?> {
  shown = look(teammate, id)
  Server.limits.set(id, Seen.of(shown.wording), Edit.of(shown.my_position, some(typed)))
}

pub fn set_limits(teammate: TestClient, id: Str, low: Value, high: Value) {
  _ = teammate.send(setting(teammate, id, position(low, high)))
}

pub fn Team.set_all_limits(self, id: Str, low: Value, high: Value) {
  for specialist in @specialists() { set_limits(specialist, id, low, high) }
}

pub fn withdrawing(teammate: TestClient, id: Str) -> ExportCall<()> {
  Server.limits.withdraw(id, Seen.of(look(teammate, id).my_position))
}

pub fn withdraw_limits(teammate: TestClient, id: Str) { teammate.send(withdrawing(teammate, id)) }

pub fn replace_limits(successor: TestClient, id: Str, leaver: Str) {
  left = look(successor, id).limits.first_where(it => it.specialist == leaver) else panic("none")
  successor.send(Server.handover.replace(id, left.specialist_id, Seen.of(left.range)))
}

// ## The agreed range

pub fn narrowing(lead: TestClient, id: Str, low: Value, high: Value) -> ExportCall<()> {
  shown = look(lead, id)
  Server.agreement.narrow(id, Seen.of(shown.wording), Seen.of(shown.agreement), Range { low, high })
}

pub fn Team.narrow(self, id: Str, low: Value, high: Value) {
  @lead.send(narrowing(@lead, id, low, high))
}

pub fn reopening(lead: TestClient, id: Str, reason: Str) -> ExportCall<()> {
  Server.agreement.reopen(id, Seen.of(look(lead, id).agreement), reason)
}

pub fn Team.reopen(self, id: Str, reason: Str = "The loads have changed") {
  @lead.send(reopening(@lead, id, reason))
}

// ## Reading it back

pub fn look(teammate: TestClient, id: Str) -> Summary { teammate.send(Server.dimensions.one(id)) }

pub fn Team.status(self, id: Str) -> Status { look(@lead, id).status }

pub fn Team.statuses(self, ids: [Str]) -> List<Status> { ids.map(id => @status(id)) }

// Each specialist's name and range, as in "Sam 400 to 450 mm".
pub fn limits_on(teammate: TestClient, id: Str) -> List<Text> {
  look(teammate, id).limits.map(it => "{it.specialist} {it.range.in_words("mm")}")
}

pub fn Team.entry_counts(self, ids: [Str]) -> List<Int> {
  ids.map(id => @lead.send(Server.history.of(id)).size)
}

// The lines of the newest entry on a dimension's screen.
pub fn Team.last_entry(self, id: Str) -> List<Text> {
  @lead.open_tab("/dimensions/{id}").texts(css(".timeline > li:first-child p"))
}
