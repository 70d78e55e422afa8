// Reads back the first screen.
import test_tabs { css }
import server/scenarios
import ../share/details { Details }
import ./account { signed_in }
import ./dimensions
import ./main { play }
import ./people { invited }
import ./sample { sample_design }
import ./screens { turns }
import ./team { Team, adding, gather, look, set_limits, withdraw_limits }

with scenarios, test_tabs

test "the board lists each dimension, with those that need attention first" {
  play(() => {
    tab = sample_design().lead.open_tab("/")
    expect tab.texts(css(".row-link")) == [
      "Shock strut stroke", "Wheel rim diameter", "Strut rake angle", "Trunnion span",
      "Dual wheel spacing", "Axle diameter",
    ]
    expect tab.texts(css(".board small")) == [
      "Outside the limits of Tom Reyes (Stowage)",
      "Tom Reyes (Stowage) conflicts with Bea Lindqvist (Brakes)",
      "Waiting for Brakes and Stowage",
      "Everyone's limits overlap",
      "After 3 steps",
      "After 2 steps",
    ]
    expect tab.texts(css(".board .badge")) == [
      "Reopened", "In conflict", "Waiting for limits", "Ready to narrow", "Narrowing", "Settled",
    ]
    expect tab.texts(css(".board span.agreed"))
      == ["was 450 to 480 mm", "–", "–", "–", "900 to 915 mm", "142.5 mm"]
    expect tab.texts(css(".board .room"))
      == ["45 mm", "gap of 0.5 in", "5.5°", "170 mm", "15 mm", "0 mm"]

    // The rim's axis runs from 17.76 to 24.24.
    expect tab.attribute(css(".thumbnail .gap"), "style") == "left: 50%; width: 7.72%;"
    tab.type("Search dimensions", "diameter")
    expect tab.texts(css(".row-link")) == ["Wheel rim diameter", "Axle diameter"]
  })
}

test "each person is shown what's waiting for them" {
  play(() => {
    team = sample_design()
    expect turns(team.lead.open_tab("/")) == [
      "Shock strut stroke",
      "Agree it again, inside 420 to 465 mm",
      "Trunnion span",
      "Take the first step, inside 1050 to 1220 mm",
    ]
    expect turns(team.bea.open_tab("/")) == [
      "Wheel rim diameter", "Close a gap of 0.5 in with Tom Reyes",
      "Strut rake angle", "State your limits",
    ]
    expect turns(team.tom.open_tab("/"))[1] == "Close a gap of 0.5 in with Bea Lindqvist"
    expect turns(team.sam.open_tab("/")).is_empty()
    expect turns(invited("Oli").0.open_tab("/")).is_empty()
  })
}

test "the counts leave out what's archived, and don't take a reopened value as settled" {
  play(() => {
    team = gather()
    ids = ["A", "B", "C", "D"].map(name => team.add_with_limits(name))
    for id in ids { team.narrow(id, 420, 420) }
    set_limits(team.bea, ids[0], 425, 500)
    team.set_archived(ids[1], true)
    tab = team.sam.open_tab("/")
    expect tab.is_visible("2 of 3 settled") and tab.is_visible("1 archived")
    expect tab.texts(css(".progress li")) == ["2 settled", "1 reopened"]
    expect tab.attribute(css(".is-settled"), "style") == "--count: 2;"
    expect tab.texts(css(".row-link")) == ["A", "C", "D"]
  })
}

test "of several conflicts, a row has the widest" {
  play(() => {
    team = gather()
    id = team.add_with_limits("Axle")
    set_limits(team.bea, id, 460, 500)
    tab = team.sam.open_tab("/")
    expect tab.texts(css(".board small, .board .room"))
      == ["Tom (Stowage) conflicts with Bea (Brakes)", "gap of 30 mm"]
    expect turns(tab) == ["Axle", "Close a gap of 10 mm with Bea"]
  })
}

test "a reopened dimension isn't the lead's turn while a discipline is unheard" {
  play(() => {
    team = gather()
    id = team.add_with_limits("Axle")
    team.narrow(id, 412, 412)
    set_limits(team.bea, id, 415, 500)
    withdraw_limits(team.tom, id)
    expect turns(team.lead.open_tab("/")).is_empty()
    expect turns(team.tom.open_tab("/")) == ["Axle", "State your limits"]
  })
}

// What the board says of who hasn't been heard, which the dimension's own screen has to say too.
fn not_heard(team: Team, id: Str) -> List<Text> {
  on_board = team.tom.open_tab("/").texts(css(".board small.warning"))
  on_screen = team.tom.open_tab("/dimensions/{id}").texts(css(".verdict strong"))
  expect on_screen.filter(it => it.starts_with("Not heard")) == on_board
  on_board
}

test "an agreed range shows each discipline that's unheard, whether asked or not" {
  play(() => {
    team = gather()
    details = Details { name: "Track", description: "", asked: [:structures] }
    id = team.lead.send(Server.dimensions.add(details, "mm"))
    set_limits(team.sam, id, 140, 160)
    expect not_heard(team, id).is_empty()
    team.narrow(id, 145, 155)
    expect not_heard(team, id) == ["Not heard from brakes and stowage"]
    team.narrow(id, 150, 150)
    expect not_heard(team, id) == ["Not heard from brakes and stowage"]
    set_limits(team.bea, id, 100, 200)
    expect look(team.lead, id).status is :settled
    expect not_heard(team, id) == ["Not heard from stowage"]

    // Bea's limits are then for another wording, and Sam takes his away.
    team.rename(id, "Wheel track")
    expect not_heard(team, id).is_empty()
    set_limits(team.sam, id, 140, 160)
    team.narrow(id, 150, 150)
    set_limits(team.tom, id, 100, 200)
    withdraw_limits(team.sam, id)
    expect not_heard(team, id) == ["Not heard from structures and brakes"]
  })
}

test "a long board has pages of 25, and a search looks through them all" {
  play(() => {
    lead = signed_in("lead")
    for number in 1..=60 { _ = lead.send(adding("Pin {number}")) }
    tab = lead.open_tab("/")
    expect tab.count(css(".row-link")) == 25
    expect tab.has_text(css("main"), "1–25 of 60") and tab.is_visible("0 of 60 settled")
    tab.type("Search dimensions", "Pin 60")
    expect tab.texts(css(".row-link")) == ["Pin 60"]
  })
}

test "an empty board says how to begin, and only a lead can" {
  play(() => {
    expect signed_in("lead").open_tab("/").is_visible("Invite your specialists")
    tab = invited("Sam", :structures).0.open_tab("/")
    expect tab.is_visible("No dimensions yet") and not tab.is_visible("New dimension")
  })
}
