// A landing gear partway through its design, with a dimension in each state. The board's tests read
// it back, and `stet eval` can take screenshots of it.
import calls { Edit }
import server/scenarios { TestClient, wait }
import ../share/details { Details }
import ../share/ranges { Value }
import ./account { signed_in }
import ./history
import ./people { invited }
import ./team { Team, details_of, position, setting }
import ./dimensions

pub fn sample_design() -> Team {
  team = Team {
    lead: signed_in("lead"),
    sam: invited("Sam Okafor", :structures).0,
    bea: invited("Bea Lindqvist", :brakes).0,
    tom: invited("Tom Reyes", :stowage).0,
  }

  _ = team.lead.send(Server.account.rename(Edit.of("Lead engineer", "Ingrid Halvorsen")))
  add_spacing(team)
  add_rim(team)
  add_axle(team)
  add_stroke(team)
  add_rake(team)
  add_trunnion(team)
  team
}

fn add(team: Team, name: Str, unit: Str, description: Str) -> Text {
  team.lead.send(Server.dimensions.add(Details { ..details_of(name), description }, unit))
}

fn state(specialist: TestClient, id: Str, low: Value, high: Value, reason: Str) {
  _ = specialist.send(setting(specialist, id, position(low, high, reason)))
  wait(7m)
}

fn add_spacing(team: Team) {
  id = add(
    team,
    "Dual wheel spacing",
    "mm",
    "Between the centers of the two tires on a main gear axle.",
  )
  state(team.sam, id, 820, 960, "Beyond 960 the axle's bending moment uses up its fatigue margin.")
  state(team.bea, id, 864, 1010, "Both heat packs need 25 mm of air between them and the piston.")
  state(team.tom, id, 780, 930, "Retracted, the upper tire has to clear the pressure floor.")
  team.narrow(id, 864, 930)
  team.narrow(id, 880, 920)
  team.bea.send(Server.history.comment(id, "The upper half would save us a cooling fan."))
  team.narrow(id, 900, 915)
}

fn add_rim(team: Team) {
  id = add(team, "Wheel rim diameter", "in", "At the bead seat of the main wheel.")
  state(team.sam, id, 19, 23, "The forging dies that we have cover this range.")
  state(team.bea, id, 21.5, 24, "A smaller rim can't hold the carbon for a rejected takeoff.")
  state(team.tom, id, 18, 21, "The tire on a larger rim touches the keel beam.")
}

fn add_axle(team: Team) {
  id = add(team, "Axle diameter", "mm", "At the inner bearing.")
  state(team.sam, id, 138, 170, "Sized by the side load in a drift landing.")
  state(team.bea, id, 120, 150, "The torque tube has to slide over it.")
  state(team.tom, id, 100, 200, "It's inside the wheel, so it hardly affects the bay.")
  team.narrow(id, 140, 146)
  team.narrow(id, 142.5, 142.5)
}

fn add_stroke(team: Team) {
  id = add(team, "Shock strut stroke", "mm", "From fully extended to fully compressed.")
  state(team.sam, id, 420, 520, "A shorter stroke raises the landing loads on the rear spar.")
  state(team.bea, id, 380, 540, "The hoses' loops allow this much travel.")
  state(team.tom, id, 350, 490, "The extended leg has to fit the bay.")
  team.narrow(id, 450, 480)
  state(team.tom, id, 350, 465, "The new hydraulic reservoir takes 25 mm from the bay.")
}

fn add_rake(team: Team) {
  id = add(team, "Strut rake angle", "°", "Aft of vertical, with the aircraft level.")
  state(team.sam, id, -1, 4.5, "More rake binds the lower bearing at spin-up.")
}

fn add_trunnion(team: Team) {
  id = add(team, "Trunnion span", "mm", "Between the forward and aft pintle bearings.")
  state(team.sam, id, 1050, 1400, "A short span overloads the pintles under braking.")
  state(team.bea, id, 900, 1500, "There's room for the swivel joints at any of these.")
  state(team.tom, id, 950, 1220, "The aft bearing has to stay ahead of the flap track.")
}
