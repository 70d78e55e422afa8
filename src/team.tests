// A team for scenes to use, and the calls that its pages would send.
import calls { Edit, ExportCall, Seen }
import test_tabs { BrowserTab, css }
import server/scenarios { TestClient }
import ../share/ranges { Range, Value }
import ./account { signed_in }
import ./agreement
import ./dimension { Details, Position }
import ./dimensions
import ./limits
import ./people { invited }
import ./summary { Summary }

pub data Team { lead: TestClient, sam: TestClient, bea: TestClient, tom: TestClient }

// Sam is in structures, Bea in brakes and Tom in stowage.
pub fn gather() -> Team {
  Team {
    lead: signed_in("lead"),
    sam: invited("Sam", :structures).0,
    bea: invited("Bea", :brakes).0,
    tom: invited("Tom", :stowage).0,
  }
}

pub fn details_of(name: Str) -> Details {
  Details { name, description: "", asked: [:structures, :brakes, :stowage] }
}

// Returns the id of a new dimension, which nobody has limits on.
pub fn Team.add(self, name: Str) -> Text {
  @lead.send(Server.dimensions.add(details_of(name), "mm"))
}

// Returns the id of a new dimension, whose limits overlap from 410 to 430.
pub fn Team.add_with_limits(self, name: Str) -> Text {
  id = @add(name)
  set_limits(@sam, id, 400, 450)
  set_limits(@bea, id, 410, 500)
  set_limits(@tom, id, 380, 430)
  id
}

// Returns the id of a new "Axle diameter", on which Bea is 5 short of Sam.
pub fn Team.add_in_conflict(self) -> Text {
  id = @add("Axle diameter")
  set_limits(@sam, id, 140, 160)
  set_limits(@tom, id, 100, 170)
  _ = @bea.send(setting(@bea, id, position(120, 135, "The torque tube slides over it.")))
  id
}

pub fn look(teammate: TestClient, id: Str) -> Summary { teammate.send(Server.dimensions.one(id)) }

pub fn position(low: Value, high: Value, reason: Str = "It has to fit.") -> Position {
  Position { range: Range { low, high }, reason }
}

pub fn setting(teammate: TestClient, id: Str, take typed: Position) -> ExportCall<Position?> {
  shown = look(teammate, id)
  Server.limits.set(id, Seen.of(shown.wording), Edit.of(shown.my_position, some(typed)))
}

pub fn set_limits(teammate: TestClient, id: Str, low: Value, high: Value) {
  _ = teammate.send(setting(teammate, id, position(low, high)))
}

pub fn Team.rename(self, id: Str, name: Str) {
  details = look(@lead, id).details
  _ = @lead.send(Server.dimensions.update(id, Edit.of(details, Details { ..details, name })))
}

pub fn narrowing(lead: TestClient, id: Str, low: Value, high: Value) -> ExportCall<()> {
  shown = look(lead, id)
  Server.agreement.narrow(id, Seen.of(shown.wording), Seen.of(shown.agreement), Range { low, high })
}

pub fn Team.narrow(self, id: Str, low: Value, high: Value) {
  @lead.send(narrowing(@lead, id, low, high))
}

// Each specialist's name and range, as in "Sam 400 to 450 mm".
pub fn limits_on(teammate: TestClient, id: Str) -> List<Text> {
  look(teammate, id).limits.map(it => "{it.specialist} {it.range.in_words("mm")}")
}

pub fn turns(tab: BrowserTab) -> List<Text> { tab.texts(css(".turns strong, .turns span")) }

pub fn type_range(tab: BrowserTab, low: Str, high: Str) {
  tab.type("Lowest", low)
  tab.type("Highest", high)
}
