// A lead changes what a dimension is called, or how it's measured.
import test_tabs { BrowserTab, css }
import server/scenarios { TestClient }
import ./main { play }
import ./team { Team, gather, look, position, set_limits, setting, turns }

with scenarios, test_tabs

fn settled_at_150(team: Team) -> Text {
  id = team.add_in_conflict()
  set_limits(team.bea, id, 120, 155)
  team.narrow(id, 150, 150)
  id
}

fn start_editing(team: Team, id: Str, field: Str, text: Str) -> BrowserTab {
  tab = team.lead.open_tab("/dimensions/{id}")
  tab.click("Edit")
  tab.type(field, text)
  tab
}

fn is_warned(tab: BrowserTab) -> Bool { tab.count(css("dialog .alert.warning")) == 1 }

fn to_be_confirmed(tab: BrowserTab) -> Int {
  tab.count(css(".reasons .badge", text: "To be confirmed"))
}

fn save_unchanged(specialist: TestClient, id: Str) {
  tab = specialist.open_tab("/dimensions/{id}")
  tab.click("Save limits")
  expect tab.is_visible("Your limits are saved.")
}

test "rewording reopens a dimension, and nothing is agreed until its limits are confirmed" {
  play(() => {
    team = gather()
    id = settled_at_150(team)
    from_old_screen = setting(team.bea, id, position(120, 155))
    (field, text) = each(("Name", "Axle radius"), ("How it's measured", "From the center."))
    tab = start_editing(team, id, field, text)
    tab.click("Save")
    expect look(team.lead, id).status is :reopened
    expect tab.is_visible("Reopened when Lead engineer reworded it")
    expect tab.has_text(css(".timeline"), "That reopened the agreed 150 mm.")
    expect to_be_confirmed(tab) == 3

    for specialist in [copy team.sam, copy team.tom] {
      expect turns(specialist.open_tab("/"))[1] == "Confirm your limits"
      save_unchanged(specialist, id)
      expect turns(specialist.open_tab("/")).is_empty()
    }

    expect team.narrow(id, 150, 150) fails e and e.message.starts_with("Brakes has to")
    expect team.bea.send(from_old_screen) fails e and e.code == "changed_elsewhere"
    save_unchanged(team.bea, id)
    tab.reload()
    expect look(team.lead, id).status is :reopened and to_be_confirmed(tab) == 0
    expect tab.texts(css(".deed"))[0] == "Bea confirmed their limits of 120 to 155 mm"
    team.narrow(id, 150, 150)
    expect look(team.lead, id).status is :settled
  })
}

test "the lead is warned before saving a rewording" {
  play(() => {
    team = gather()
    (field, text) = each(("Name", "Axle radius"), ("How it's measured", "From the center."))
    expect is_warned(start_editing(team, settled_at_150(team), field, text))
  })
}

test "an edit of case, spacing or who is asked isn't a rewording" {
  play(() => {
    team = gather()
    id = settled_at_150(team)
    tab = start_editing(team, id, "Name", "AXLE  diameter")
    for discipline in ["Brakes", "Stowage"] { tab.click(css("dialog label", text: discipline)) }
    expect not is_warned(tab)
    tab.click("Save")
    expect look(team.lead, id).details.name == "AXLE  diameter"
    expect tab.is_visible("Settled") and to_be_confirmed(tab) == 0
    expect turns(team.bea.open_tab("/")).is_empty()
  })
}
