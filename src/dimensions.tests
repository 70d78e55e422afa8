import tasks
import test_tabs { css }
import server/scenarios
import ./account { signed_in }
import ./history
import ./main { play }
import ./people { invited }
import ./team {
  adding, details_of, gather, look, narrowing, position, reopening, setting, withdrawing,
}

with scenarios

test "only a lead adds, edits or archives a dimension" {
  play(() => {
    team = gather()
    id = team.add("Axle")
    renaming = Server.dimensions.update(id, Edit.of(details_of("Axle"), details_of("Strut")))
    for other in [copy team.sam, invited("Oli").0] {
      expect other.send(adding("Strut")) fails e and e.kind is :forbidden
      expect other.send(renaming) fails e and e.kind is :forbidden
      expect other.send(Server.dimensions.set_archived(id, true)) fails e and e.kind is :forbidden
    }
  })
}

test "a name is free again once its dimension is archived, which then can't be restored" {
  play(() => {
    team = gather()
    (axle, strut) = (team.add("Axle"), team.add("Strut"))
    taken = "There's already a dimension called Axle."
    expect team.add(" AXLE") fails e and e.message == taken
    renaming = Server.dimensions.update(strut, Edit.of(details_of("Strut"), details_of("Axle")))
    expect team.lead.send(renaming) fails e and e.message == taken
    team.set_archived(axle, true)
    _ = team.lead.send(renaming)
    expect team.set_archived(axle, false) fails e and e.message == taken
  })
}

test "a name can't be taken again with other spaces, or a character that doesn't show" {
  play(() => {
    lead = signed_in("lead")
    _ = lead.send(adding("Axle diameter"))
    for twin in ["Axle  diameter", "Axle\u{a0}diameter", "Axle dia\u{ad}meter\u{200b}"] {
      expect lead.send(adding(twin)) fails e
        and e.message == "There's already a dimension called Axle diameter."
    }
  })
}

test "if adding, renaming and restoring race for one name, just one gets it" {
  play(() => {
    lead = signed_in("lead")
    (old_axle, strut) = (lead.send(adding("Axle")), lead.send(adding("Strut")))
    lead.send(Server.dimensions.set_archived(old_axle, true))
    racing = [
      lead.new_call(adding("AXLE")),
      lead.new_call(
        Server.dimensions.update(strut, Edit.of(details_of("Strut"), details_of("axle")))
      ),
      lead.new_call(Server.dimensions.set_archived(old_axle, false)),
    ]
    simulate(only: [], () => {
      replies = tasks.map_index(3, i => racing[i].send())
      expect replies.count(reply => reply.status() == 200) == 1
      expect replies.count(reply => reply.contains("already a dimension called")) == 2
    })
  })
}

test "nothing changes an archived dimension" {
  play(() => {
    team = gather()
    id = team.add_with_limits("Axle")
    team.narrow(id, 415, 425)
    team.set_archived(id, true)
    shown = look(team.sam, id)
    replies = [
      team.sam.post_call(setting(team.sam, id, position(1, 2))),
      team.sam.post_call(withdrawing(team.sam, id)),
      team.sam.post_call(Server.history.comment(id, "Hello")),
      team.lead.post_call(narrowing(team.lead, id, 420, 420)),
      team.lead.post_call(reopening(team.lead, id, "Because")),
      team.lead.post_call(
        Server.dimensions.update(id, Edit.of(shown.details, details_of("Strut")))
      ),
    ]
    expect replies.all(reply => reply.contains("has been archived"))
    expect look(team.sam, id) == shown
  })
}

test "a lead can't get around someone's limits by no longer asking their discipline" {
  play(() => {
    team = gather()
    id = team.add_with_limits("Axle")
    without_brakes = Details { ..details_of("Axle"), asked: [:structures] }
    team.update(id, without_brakes)
    expect team.narrow(id, 405, 405) fails e and e.message.contains("Bea (Brakes)")
  })
}

// ## Through the page

test "a lead adds a dimension that needs two disciplines, and then edits it" with test_tabs {
  play(() => {
    team = gather()
    _ = team.add("Axle")
    tab = team.lead.open_tab("/")
    tab.click("New dimension")
    tab.type("Name", "axle")
    tab.type("Unit", "°")
    for discipline in ["Structures", "Brakes", "Stowage"] {
      tab.click(css("dialog label", text: discipline))
    }

    tab.click("Add dimension")
    expect tab.is_visible("Choose at least one discipline.")
    for discipline in ["Stowage", "Structures"] { tab.click(css("dialog label", text: discipline)) }
    tab.click("Add dimension")
    expect tab.is_visible("There's already a dimension called Axle.")
    tab.type("Name", "Rake")
    tab.click("Add dimension")
    expect tab.texts(css("h1, .drawing h2")) == ["Rake", "Ranges (°)"]
    expect tab.texts(css(".unheard strong")) == ["Structures", "Stowage"]

    tab.click("Edit")
    tab.type("Name", "Rake angle")
    tab.click(css("dialog label", text: "Stowage"))
    tab.click("Save")
    expect tab.texts(css(".deed"))[0]
      == "Lead engineer reworded it: Rake angle, waiting for Structures"
  })
}

test "unticking a discipline and ticking it again isn't an edit" with test_tabs {
  play(() => {
    team = gather()
    tab = team.lead.open_tab("/dimensions/{team.add("Leg length")}")
    tab.click("Edit")
    for _ in 0..2 { tab.click(css("dialog label", text: "Structures")) }
    tab.click("Save")
    expect not tab.is_visible("Edit dimension")
    expect tab.texts(css(".deed")) == ["Lead engineer added this dimension"]

    tab.click("Edit")
    tab.click(css("dialog label", text: "Structures"))
    tab.click("Save")
    expect tab.texts(css(".deed")) == [
      "Lead engineer edited it: Leg length, waiting for Brakes and Stowage",
      "Lead engineer added this dimension",
    ]
  })
}

test "nor does a real edit's entry tell of that" with test_tabs {
  play(() => {
    team = gather()
    tab = team.lead.open_tab("/dimensions/{team.add("Leg length")}")
    tab.click("Edit")
    tab.type("Name", each("LEG length", "Strut length"))
    for _ in 0..2 { tab.click(css("dialog label", text: "Structures")) }
    tab.click("Save")
    expect tab.texts(css(".timeline p.muted")) == ["It was called Leg length."]
  })
}

test "an archived dimension has no forms until it's restored" with test_tabs {
  play(() => {
    team = gather()
    address: Text = "/dimensions/{team.add_with_limits("Axle")}"
    tab = team.lead.open_tab(address)
    tab.click("Archive")
    expect tab.count(css("form")) == 0 and team.sam.open_tab(address).count(css("form")) == 0
    tab.click("Restore")
    expect tab.is_visible("Agree range")
    expect tab.texts(css(".deed"))[..2]
      == ["Lead engineer restored it", "Lead engineer archived it"]
  })
}
