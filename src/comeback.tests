// Limits that were replaced, and whose holder then comes back.
import tasks
import test_tabs { css }
import server/scenarios { TestClient, kill, start }
import ../share/ranges { Value }
import ./history
import ./main { play }
import ./people { id_of, invited }
import ./team {
  Team, gather, limits_on, look, narrowing, replace_limits, set_limits, withdraw_limits,
}

with scenarios, test_tabs

// Returns Ben, who is in brakes too, and accepts 100 to 200.
fn join_ben(team: Team, id: Str) -> TestClient {
  ben = invited("Ben", :brakes).0
  set_limits(ben, id, 100, 200)
  ben
}

// Returns the id of a dimension that was settled at 150 while Bea was disabled.
fn settled_without_bea(team: Team, her_highest: Value = 135) -> Text {
  id = team.add_in_conflict()
  set_limits(team.bea, id, 120, her_highest)
  ben = join_ben(team, id)
  team.set_disabled("Bea", true)
  replace_limits(ben, id, "Bea")
  team.narrow(id, 150, 150)
  kill()
  start([])
  id
}

test "limits come back with their holder's role, beside the successor's" {
  play(() => {
    team = gather()
    id = team.add_in_conflict()
    ben = join_ben(team, id)
    team.set_role("Bea", :observer)
    replace_limits(ben, id, "Bea")
    team.set_role("Bea", :brakes)
    expect limits_on(ben, id)
      == ["Sam 140 to 160 mm", "Bea 120 to 135 mm", "Ben 100 to 200 mm", "Tom 100 to 170 mm"]
    tab = team.lead.open_tab("/dimensions/{id}")
    expect tab.texts(css(".reasons .written"))[1] == "The torque tube slides over it."
    expect tab.is_visible("In conflict")
    expect tab.texts(css(".verdict p")) == [
      "Bea (Brakes) accepts at most 135 mm, but Sam (Structures) needs at least 140 mm. The gap is 5 mm.",
    ]
    expect team.narrow(id, 150, 150) fails e and e.message.contains("Bea (Brakes)")
  })
}

test "limits that come back reopen a value that they exclude, in the lead's name" {
  play(() => {
    team = gather()
    id = settled_without_bea(team)
    team.set_disabled("Bea", false)
    expect limits_on(team.sam, id).has("Bea 120 to 135 mm")
    expect look(team.sam, id).status is :reopened
    tab = team.sam.open_tab("/dimensions/{id}")
    expect tab.texts(css(".timeline p"))[..3] == [
      "Lead engineer brought back Bea's limits of 120 to 135 mm",
      "That reopened the agreed 150 mm.",
      "Lead engineer settled it at 150 mm, in step 1",
    ]
    expect tab.is_visible("Reopened when Lead engineer brought back Bea's limits of 120 to 135 mm")
  })
}

test "limits that come back and hold the agreed value leave it settled" {
  play(() => {
    team = gather()
    id = settled_without_bea(team, her_highest: 150)
    team.set_disabled("Bea", false)
    expect limits_on(team.sam, id).has("Bea 120 to 150 mm")
    expect look(team.sam, id).status is :settled
    expect team.sam.open_tab("/dimensions/{id}").texts(css(".timeline p"))[..2] == [
      "Lead engineer brought back Bea's limits of 120 to 150 mm",
      "Lead engineer settled it at 150 mm, in step 1",
    ]
  })
}

test "on an archived dimension, limits come back as it's restored" {
  play(() => {
    team = gather()
    id = settled_without_bea(team)
    team.set_archived(id, true)
    (shown, entries) = (look(team.sam, id), team.sam.send(Server.history.of(id)))
    team.set_disabled("Bea", false)
    expect look(team.sam, id) == shown and team.sam.send(Server.history.of(id)) == entries

    team.set_archived(id, false)
    expect limits_on(team.sam, id).has("Bea 120 to 135 mm")
    expect look(team.sam, id).status is :reopened
    expect team.sam.open_tab("/dimensions/{id}").texts(css(".timeline p"))[..3] == [
      "Lead engineer restored it, which brought back Bea's limits of 120 to 135 mm",
      "That reopened the agreed 150 mm.",
      "Lead engineer archived it",
    ]
  })
}

test "limits never come back once their holder has stated others" {
  play(() => {
    team = gather()
    id = team.add_in_conflict()
    ben = join_ben(team, id)
    team.set_role("Bea", :stowage)
    replace_limits(ben, id, "Bea")
    set_limits(team.bea, id, 100, 180)
    entries = ben.send(Server.history.of(id))
    team.set_role("Bea", :brakes)
    expect limits_on(ben, id).filter(it => it.starts_with("Bea")) == ["Bea 100 to 180 mm"]
    expect ben.send(Server.history.of(id)) == entries
  })
}

test "limits stay aside until their holder is both enabled and in that discipline" {
  play(() => {
    team = gather()
    id = settled_without_bea(team)
    team.set_role("Bea", :stowage)
    team.set_disabled("Bea", false)
    for is_archived in [true, false] { team.set_archived(id, is_archived) }

    team.set_disabled("Bea", true)
    team.set_role("Bea", :brakes)
    expect look(team.sam, id).status is :settled and limits_on(team.sam, id).size == 3
  })
}

test "restoring brings back the limits of everyone who has returned, in one entry" {
  play(() => {
    team = gather()
    id = settled_without_bea(team)
    tia = invited("Tia", :stowage).0
    set_limits(tia, id, 100, 200)
    team.set_role("Tom", :observer)
    replace_limits(tia, id, "Tom")
    team.set_archived(id, true)
    team.set_role("Tom", :stowage)
    team.set_disabled("Bea", false)
    team.set_archived(id, false)
    expect tia.open_tab("/dimensions/{id}").texts(css(".deed"))[0]
      == "Lead engineer restored it, which brought back Bea's limits of 120 to 135 mm and Tom's limits of 100 to 170 mm"
  })
}

test "if a step races a return, it's either refused or reopened" {
  play(() => {
    team = gather()
    id = team.add_in_conflict()
    (ben, lou) = (join_ben(team, id), invited("Lou", :lead).0)
    team.set_disabled("Bea", true)
    replace_limits(ben, id, "Bea")
    racing = [
      team.lead.new_call(narrowing(team.lead, id, 150, 150)),
      lou.new_call(Server.people.set_disabled(id_of(lou, "Bea"), false)),
    ]
    simulate(only: [], () => {
      replies = tasks.map_index(2, i => racing[i].send())
      expect replies[1].status() == 200
      expect look(ben, id).status.name
        == if replies[0].status() == 200 { "reopened" } else { "conflict" }
    })
  })
}

test "limits that were aside during a rewording come back to be confirmed" {
  play(() => {
    team = gather()
    id = settled_without_bea(team)
    team.rename(id, "Axle radius")
    team.set_disabled("Bea", false)
    expect look(team.sam, id).limits.map(it => it.is_confirmed) == [false, false, false, false]
  })
}

test "the lead is warned of a rewording even if the only limits are set aside" {
  play(() => {
    team = gather()
    id = team.add("Axle diameter")
    set_limits(team.bea, id, 120, 135)
    ben = join_ben(team, id)
    team.set_disabled("Bea", true)
    replace_limits(ben, id, "Bea")
    withdraw_limits(ben, id)
    tab = team.lead.open_tab("/dimensions/{id}")
    tab.click("Edit")
    tab.type("Name", "Axle radius")
    expect tab.has_text(css("dialog"), "This rewords the dimension.")
  })
}
