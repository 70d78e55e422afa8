// The lead's dialog for adding a stack-up.
import test_tabs { css }
import server/scenarios
import ./gear { Gear, new_gear }
import ./main { play }

with scenarios, test_tabs

test "a lead adds a stack-up of the dimensions that can be parts" {
  play(() => {
    Gear { team, leg, tire, .. } = new_gear()
    team.set_archived(team.add("Old"), true)
    expect not team.tom.open_tab("/").is_visible("New stack-up")
    tab = team.lead.open_tab("/")
    tab.click("New stack-up")
    expect tab.texts(css("[aria-label='Part 1'] option"))
      == ["Choose a dimension", "Leg length (mm)", "Tire diameter (mm)"]
    expect tab.value("Factor 1") == "1" and tab.is_disabled("Remove part 1")
    for _ in 0..4 { tab.click("Add a part") }
    expect tab.is_disabled("Add a part")

    tab.type("Name", "Ground clearance")
    tab.type("Unit", "cm")
    for (row, factor, id) in [(1, "0.1", leg), (6, "-0.05", tire)] {
      tab.type("Factor {row}", factor)
      tab.type("Part {row}", id)
    }

    for row in reverse 2..6 { tab.click("Remove part {row}") }
    tab.click("Add stack-up")
    expect tab.texts(css("h1, .formula"))
      == ["Ground clearance", "0.1 × Leg length - 0.05 × Tire diameter"]
    expect tab.is_visible("176 to 207.5 cm") and tab.is_visible("Waiting for limits")
  })
}

test "the dialog says what's wrong, and stays open" {
  play(() => {
    Gear { team, leg, tire, .. } = new_gear()
    tab = team.lead.open_tab("/")
    tab.click("New stack-up")
    tab.type("Name", "Reach")
    tab.type("Part 1", leg)
    tab.type("Part 2", tire)
    (field, typed, message) = each<(Str, Str, Str)>(
      ("Factor 2", "0", "from -100 to 100 that isn't zero"),
      ("Factor 2", "100.001", "from -100 to 100 that isn't zero"),
      ("Factor 2", "0.0005", "3 decimal"),
      ("Part 2", leg, "Leg length can only be a part once."),
      ("Name", "leg  LENGTH", "There's already a dimension called Leg length."),
    )
    tab.type(field, typed)
    tab.click("Add stack-up")
    expect tab.has_text(css("dialog"), message)
  })
}
