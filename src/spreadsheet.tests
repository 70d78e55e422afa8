import server/scenarios { anonymous }
import ./account { joined }
import ./gear { Gear, adding_up, agreed_gear, new_gear, times }
import ./main { play }
import ./team { Team, gather, position, setting }

with scenarios

test "the sheet has everyone's limits, and only the agreed ranges that still stand" {
  play(() => {
    team = gather()
    (axle, strut, _) =
      (team.add_with_limits("Axle"), team.add_with_limits("Strut"), team.add("Rim"))
    team.set_archived(team.add_with_limits("Old"), true)
    team.narrow(axle, 412.5, 420)
    team.narrow(strut, 420, 420)
    _ = team.bea.send(setting(team.bea, strut, position(425, 500, "=heat")))
    expect team.sam.get("/dimensions.csv").body.lines()[1..] == [
      "Axle,mm,Narrowing,412.5,420,Structures,Sam,400,450,It has to fit.,,,",
      "Axle,mm,Narrowing,412.5,420,Brakes,Bea,410,500,It has to fit.,,,",
      "Axle,mm,Narrowing,412.5,420,Stowage,Tom,380,430,It has to fit.,,,",
      "Strut,mm,Reopened,,,Structures,Sam,400,450,It has to fit.,,,",
      // A reason mustn't run as a formula, and the writer quotes every cell in such a row.
      `"Strut","mm","Reopened","","","Brakes","Bea","425","500","'=heat","","",""`,
      "Strut,mm,Reopened,,,Stowage,Tom,380,430,It has to fit.,,,",
      `Rim,mm,Waiting for limits,,,,,,,,,"Structures, Brakes, Stowage",`,
    ]
  })
}

// A spreadsheet would read these as a date and as numbers. The ' tells it not to.
test "words that look like a date or a number stay as they were typed" {
  play(() => {
    team = gather()
    id = team.add("32-11")
    _ = team.bea.send(setting(team.bea, id, position(-1.5, 500, "0071")))
    expect team.sam.get("/dimensions.csv").body.lines()[1].replace("\"", "")
      == "'32-11,mm,Waiting for limits,,,Brakes,Bea,-1.5,500,'0071,,Structures, Stowage,"
  })
}

test "someone who hasn't been let in can't download it" {
  play(() => {
    expect joined("mal").get("/dimensions.csv").status() == 403
    expect anonymous().get("/dimensions.csv").status() == 401
  })
}

fn last_row(team: Team) -> Text {
  (team.sam.get("/dimensions.csv").body.lines().last() else "").replace("\"", "")
}

const formula = "1 × Leg length + 0.5 × Tire diameter"

test "a stack-up's agreed columns have its span only while every part is agreed" {
  play(() => {
    Gear { team, leg, tire, .. } = new_gear()
    expect team.sam.get("/dimensions.csv").body
      .lines()[0]
      .ends_with(",Reason,To be confirmed,Not heard from,Formula")
    rest: Text = "Stowage,Tom,3000,3200,It has to fit.,,Structures, Brakes,{formula}"
    team.narrow(leg, 2500, 2600)
    expect last_row(team) == "Stowed length,mm,Narrowing,,,{rest}"
    team.narrow(tire, 1150, 1200)
    expect last_row(team) == "Stowed length,mm,Narrowing,3075,3200,{rest}"
    team.narrow(tire, 1150.001, 1200)
    expect last_row(team) == "Stowed length,mm,Narrowing,3075.0005,3200,{rest}"
  })
}

test "limits from before a rewording are to be confirmed, and aren't heard" {
  play(() => {
    Gear { team, tire, .. } = agreed_gear()
    team.rename(tire, "Tire radius")
    expect last_row(team)
      == "Stowed length,mm,Reopened,,,Stowage,Tom,3000,3200,It has to fit.,yes,Structures, Brakes, Stowage,1 × Leg length + 0.5 × Tire radius"
  })
}

test "a formula that starts with a minus isn't run by the spreadsheet" {
  play(() => {
    Gear { team, leg, tire, .. } = new_gear()
    _ = team.lead.send(adding_up("Drop", [times(-1, leg), times(-0.25, tire)]))
    expect last_row(team).ends_with(",'-1 × Leg length - 0.25 × Tire diameter")
  })
}
