// A leg and a tire that have to fit a bay together, for scenes about stack-ups.
import calls { ExportCall }
import test_tabs { css }
import ../share/ranges { Value }
import ../share/spans { Factor }
import ../share/status { Status }
import ./dimension { Details, Part }
import ./dimensions
import ./history
import ./team { Team, gather, look, set_limits }

pub data Gear { team: Team, leg: Text, tire: Text, stowed: Text }

// "Stowed length" is the leg plus half the tire, and Tom has 3000 to 3200 on it.
pub fn new_gear() -> Gear {
  team = gather()
  leg = add_part(team, "Leg length", 2400, 2650)
  tire = add_part(team, "Tire diameter", 1150, 1280)
  stowed = team.lead.send(adding_up("Stowed length", [times(1, leg), times(0.5, tire)]))
  set_limits(team.tom, stowed, 3000, 3200)
  Gear { team, leg, tire, stowed }
}

// The same, with a span of 3075 to 3200 agreed.
pub fn agreed_gear() -> Gear {
  gear = new_gear()
  gear.team.narrow(gear.leg, 2500, 2600)
  gear.team.narrow(gear.tire, 1150, 1200)
  gear
}

// Returns the ids of "Bay depth", and of "Tire clearance", on which Tom has 50 to 150.
pub fn add_clearance(team: Team, tire: Str) -> (Text, Text) {
  bay = add_part(team, "Bay depth", 1200, 1400)
  clearance = team.lead.send(adding_up("Tire clearance", [times(1, bay), times(-1, tire)]))
  set_limits(team.tom, clearance, 50, 150)
  (bay, clearance)
}

// All three specialists have the same limits on it.
pub fn add_part(team: Team, name: Str, low: Value, high: Value) -> Text {
  id = team.add(name)
  for specialist in [copy team.sam, copy team.bea, copy team.tom] {
    set_limits(specialist, id, low, high)
  }

  id
}

pub fn times(factor: Factor, id: Str) -> Part { Part { id, factor } }

// It asks only stowage.
pub fn adding_up(name: Str, take parts: List<Part>) -> ExportCall<Text> {
  Server.dimensions.add_stack_up(Details { name, description: "", asked: [:stowage] }, "mm", parts)
}

pub fn set_archived(team: Team, id: Str, is_archived: Bool) {
  team.lead.send(Server.dimensions.set_archived(id, is_archived))
}

pub fn statuses(team: Team, ids: [Str]) -> List<Status> {
  ids.map(id => look(team.lead, id).status)
}

pub fn span_on(team: Team, id: Str) -> Text { look(team.lead, id).span?.in_words("mm") else "none" }

pub fn entry_counts(team: Team, ids: [Str]) -> List<Int> {
  ids.map(id => team.lead.send(Server.history.of(id)).size)
}

// The lines of the newest entry on a dimension's screen.
pub fn last_entry(team: Team, id: Str) -> List<Text> {
  team.lead.open_tab("/dimensions/{id}").texts(css(".timeline > li:first-child p"))
}
