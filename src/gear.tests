// A leg and a tire that have to fit a bay together, for scenes about stack-ups.
import calls { ExportCall }
import ../share/details { Details }
import ../share/spans { Factor }
import ./dimension { Part }
import ./dimensions
import ./team { Team, gather, look, set_limits }

pub data Gear { team: Team, leg: Text, tire: Text, stowed: Text }

// "Stowed length" is the leg plus half the tire, and Tom has 3000 to 3200 on it.
pub fn new_gear() -> Gear {
  team = gather()
  leg = team.add_accepting("Leg length", 2400, 2650)
  tire = team.add_accepting("Tire diameter", 1150, 1280)
  stowed = team.lead.send(adding_up("Stowed length", [times(1, leg), times(0.5, tire)]))
  set_limits(team.tom, stowed, 3000, 3200)
  Gear { team, leg, tire, stowed }
}

// The same, with a span of 3075 to 3200 agreed.
pub fn agreed_gear() -> Gear {
  gear = new_gear()
  gear.team.narrow(gear.leg, 2500, 2600)
  gear.team.narrow(gear.tire, 1150, 1200)
  gear
}

// Returns the ids of "Bay depth", and of "Tire clearance", on which Tom has 50 to 150.
pub fn add_clearance(team: Team, tire: Str) -> (Text, Text) {
  bay = team.add_accepting("Bay depth", 1200, 1400)
  clearance = team.lead.send(adding_up("Tire clearance", [times(1, bay), times(-1, tire)]))
  set_limits(team.tom, clearance, 50, 150)
  (bay, clearance)
}

pub fn times(factor: Factor, id: Str) -> Part { Part { id, factor } }

// It asks only stowage.
pub fn adding_up(name: Str, take parts: List<Part>) -> ExportCall<Text> {
  Server.dimensions.add_stack_up(Details { name, description: "", asked: [:stowage] }, "mm", parts)
}

pub fn span_on(team: Team, id: Str) -> Text { look(team.lead, id).span?.in_words("mm") else "none" }
