// A lead changes what a dimension is called, or how it's measured.
import tasks
import test_tabs { BrowserTab, css }
import server/scenarios { TestClient, becomes_true, wait }
import ./main { play }
import ./people { invited }
import ./screens { turns }
import ./team { Team, gather, look, position, set_limits, setting }

with scenarios, test_tabs

fn settled_at_150(team: Team) -> Text {
  id = team.add_in_conflict()
  set_limits(team.bea, id, 120, 155)
  team.narrow(id, 150, 150)
  id
}

fn start_editing(team: Team, id: Str, field: Str, text: Str) -> BrowserTab {
  tab = team.lead.open_tab("/dimensions/{id}")
  tab.click("Edit")
  tab.type(field, text)
  tab
}

fn is_warned(tab: BrowserTab) -> Bool { tab.count(css("dialog .alert.warning")) == 1 }

fn to_be_confirmed(tab: BrowserTab) -> Int {
  tab.count(css(".reasons .badge", text: "To be confirmed"))
}

fn save_unchanged(specialist: TestClient, id: Str) {
  tab = specialist.open_tab("/dimensions/{id}")
  tab.click("Save limits")
  expect tab.is_visible("Your limits are saved.")
}

test "rewording reopens a dimension, and nothing is agreed until its limits are confirmed" {
  play(() => {
    team = gather()
    id = settled_at_150(team)
    from_old_screen = setting(team.bea, id, position(120, 155))
    (field, text) = each(("Name", "Axle radius"), ("How it's measured", "From the center."))
    tab = start_editing(team, id, field, text)
    tab.click("Save")
    expect look(team.lead, id).status is :reopened
    expect tab.is_visible("Reopened when Lead engineer reworded it")
    expect tab.has_text(css(".timeline"), "That reopened the agreed 150 mm.")
    expect to_be_confirmed(tab) == 3
    expect tab.count(css(".lane small", text: "To be confirmed")) == 3
      and not tab.is_visible("No limits yet")

    for specialist in [copy team.sam, copy team.tom] {
      expect turns(specialist.open_tab("/"))[1] == "Confirm your limits"
      save_unchanged(specialist, id)
      expect turns(specialist.open_tab("/")).is_empty()
    }

    expect team.narrow(id, 150, 150) fails e and e.message.starts_with("Brakes has to confirm")
    expect team.bea.send(from_old_screen) fails e and e.code == "changed_elsewhere"
    save_unchanged(team.bea, id)
    tab.reload()
    expect look(team.lead, id).status is :reopened and to_be_confirmed(tab) == 0
    expect tab.texts(css(".deed"))[0] == "Bea confirmed their limits of 120 to 155 mm"
    team.narrow(id, 150, 150)
    expect look(team.lead, id).status is :settled
  })
}

test "the lead is warned before saving a rewording" {
  play(() => {
    team = gather()
    (field, text) = each(("Name", "Axle radius"), ("How it's measured", "From the center."))
    expect is_warned(start_editing(team, settled_at_150(team), field, text))
    expect not is_warned(start_editing(team, team.add("Track"), field, text))
  })
}

test "an edit of case, spacing or who is asked isn't a rewording" {
  play(() => {
    team = gather()
    id = settled_at_150(team)
    tab = start_editing(team, id, "Name", "AXLE  diameter")
    for discipline in ["Brakes", "Stowage"] { tab.click(css("dialog label", text: discipline)) }
    expect not is_warned(tab)
    tab.click("Save")
    expect look(team.lead, id).details.name == "AXLE  diameter"
    expect tab.is_visible("Settled") and to_be_confirmed(tab) == 0
    expect turns(team.bea.open_tab("/")).is_empty()
  })
}

test "more space between words isn't a rewording, but taking it away is, and frees the name" {
  play(() => {
    team = gather()
    id = team.add_accepting("Wheel base", 100, 200)
    team.narrow(id, 150, 150)
    team.rename(id, "wheel  base")
    expect team.status(id) is :settled
    team.rename(id, "Wheelbase")
    expect team.status(id) is :reopened
    expect look(team.lead, team.add("Wheel base")).details.name == "Wheel base"
  })
}

test "the screen names everyone who has yet to confirm, and a refusal names the first" {
  play(() => {
    team = gather()
    id = team.add_agreed_track()
    team.rename(id, "Half track")
    save_unchanged(team.sam, id)
    expect team.lead.open_tab("/dimensions/{id}").texts(css(".verdict p")) == [
      "120 to 180 mm was agreed, but Bea (Brakes) and Tom (Stowage) stated limits for an earlier wording.",
    ]
    expect team.narrow(id, 150, 150) fails e
      and e.message == "Brakes has to confirm its limits before a range can be agreed."
  })
}

test "limits bind while they're to be confirmed, even if their discipline is heard without them" {
  play(() => {
    team = gather()
    (id, ben) = (settled_at_150(team), invited("Ben", :brakes).0)
    team.rename(id, "Axle radius")
    expect turns(ben.open_tab("/"))[1] == "State your limits"
    for specialist in [copy team.sam, copy ben, copy team.tom] {
      set_limits(specialist, id, 100, 200)
    }

    expect team.narrow(id, 156, 156) fails e and e.message.contains("Bea (Brakes)")
    team.narrow(id, 155, 155)
    tab = team.bea.open_tab("/")
    expect turns(tab) == ["Axle radius", "Confirm your limits"]
    tab.visit("/dimensions/{id}")
    expect tab.texts(css(".deed"))[1]
      == "Tom changed their stowage limits, which were 100 to 170 mm and are now 100 to 200 mm, for the new wording"

    // Only a specialist can save limits, so it's no longer her turn.
    team.set_role("Bea", :observer)
    expect turns(team.bea.open_tab("/")).is_empty()
  })
}

test "putting the words back confirms nothing, and doesn't freshen an old screen" {
  play(() => {
    team = gather()
    id = settled_at_150(team)
    from_old_screen = setting(team.bea, id, position(120, 155))
    team.rename(id, "Axle radius")
    team.rename(id, "Axle diameter")
    expect team.bea.send(from_old_screen) fails e and e.message.contains("has been reworded")
    expect look(team.lead, id).unheard.size == 3
  })
}

test "a rewording that reaches an open form stops its next save, and keeps what's typed" {
  play(() => {
    team = gather()
    id = settled_at_150(team)
    tab = team.bea.open_tab("/dimensions/{id}")
    tab.type("Highest", "158")
    team.rename(id, "Axle radius")
    expect becomes_true(15s, () => tab.has_text(css(".panel"), "Confirm your limits"))
    wait(1s)
    tab.click("Save limits")
    expect to_be_confirmed(tab) == 3
    wait(1s)
    tab.click("Save limits")
    expect to_be_confirmed(tab) == 2 and tab.is_visible("120 to 158 mm")
  })
}

test "if a save of limits races a rewording, it's either refused or to be confirmed" {
  play(() => {
    team = gather()
    id = settled_at_150(team)
    saving = setting(team.bea, id, position(120, 158))
    simulate(only: [], () => {
      _ = tasks.map_index(2, i => {
        if i == 0 { _ = team.bea.post_call(saving) } else { team.rename(id, "Axle radius") }
      })

      expect look(team.lead, id).unheard.size == 3
    })
  })
}
