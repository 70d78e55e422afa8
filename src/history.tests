import test_tabs { css }
import server/scenarios
import ../share/details { Details }
import ../share/event { Statement }
import ./dimensions
import ./main { play }
import ./people { invited }
import ./team { details_of, gather, position, set_limits, setting }

with scenarios

test "the history has each change to this dimension, in order, and who made it" {
  play(() => {
    team = gather()
    (id, _) = (team.add_with_limits("Axle"), team.add_with_limits("Strut"))
    team.narrow(id, 420, 420)
    set_limits(team.bea, id, 421, 500)
    set_limits(team.bea, id, 421, 500)  // This changes nothing.
    team.tom.send(Server.history.comment(id, "Why?"))

    entries = team.sam.send(Server.history.of(id))
    expect entries.map(it => it.author)
      == ["Lead engineer", "Sam", "Bea", "Tom", "Lead engineer", "Bea", "Tom"]
    expect entries[5].event == :stated(Statement {
      discipline: :brakes,
      position: position(421, 500),
      earlier: position(410, 500).range,
      reopened: position(420, 420).range,
    })

    expect entries[6].event == :commented("Why?")
  })
}

test "limits that still hold the agreed range aren't recorded as reopening it" {
  play(() => {
    team = gather()
    id = team.add_with_limits("Axle")
    team.narrow(id, 420, 420)
    set_limits(team.bea, id, 420, 500)
    expect team.sam.send(Server.history.of(id)).last()?.event
      is some(:stated(Statement { reopened: none, .. }))
  })
}

test "an observer can't comment, and nobody can on a dimension that doesn't exist" {
  play(() => {
    team = gather()
    commenting = Server.history.comment(team.add("Axle"), "Hello")
    expect invited("Oli").0.send(commenting) fails e and e.message.starts_with("Observers can read")
    expect team.sam.send(Server.history.comment("1", "Hello")) fails e and e.kind is :not_found
  })
}

test "an entry from before leavers' ids were saved keeps the name that it has" {
  event: Event = :replaced("Bea", position(410, 500).range)
  expect with_current_name(State {}, Entry { author_id: "ben", at: Moment.epoch(), event }) == event
}

// ## Through the page

test "the timeline tells the story, newest first" with test_tabs {
  play(() => {
    team = gather()
    id = team.add_with_limits("Axle")
    team.narrow(id, 415, 425)
    team.narrow(id, 420, 420)
    set_limits(team.bea, id, 421, 500)
    tab = team.tom.open_tab("/dimensions/{id}")
    tab.type("Reason", "The door has moved.")
    tab.click("Save limits")
    tab.type("Your comment", "Would 425 do?")
    tab.click("Comment")
    expect tab.value("Your comment") == ""
    expect tab.texts(css(".timeline p")) == [
      "Tom commented",
      "Tom gave a new reason for their limits of 380 to 430 mm",
      "Bea changed their brakes limits, which were 410 to 500 mm and are now 421 to 500 mm",
      "That reopened the agreed 420 mm.",
      "Lead engineer settled it at 420 mm, in step 2",
      "Lead engineer agreed 415 to 425 mm, in step 1",
      "Tom stated stowage limits of 380 to 430 mm",
      "Bea stated brakes limits of 410 to 500 mm",
      "Sam stated structures limits of 400 to 450 mm",
      "Lead engineer added this dimension",
    ]
    expect tab.texts(css("blockquote"))[..2] == ["Would 425 do?", "The door has moved."]
  })
}

test "the timeline says when limits move to another discipline" with test_tabs {
  play(() => {
    team = gather()
    id = team.add_with_limits("Axle")
    team.set_role("Bea", :stowage)
    (typed, ranges_told) = each(
      (position(410, 500), "410 to 500 mm"),
      (position(410, 500, "The door has moved."), "410 to 500 mm"),
      (position(411, 500), "410 to 500 mm, which are now 411 to 500 mm,"),
    )
    _ = team.bea.send(setting(team.bea, id, typed))
    expect team.lead.open_tab("/dimensions/{id}").texts(css(".deed"))[0]
      == "Bea moved their limits of {ranges_told} from brakes to stowage"
  })
}

test "the timeline keeps whatever an edit replaces" with test_tabs {
  play(() => {
    team = gather()
    first = Details { ..details_of("Axle diameter"), description: "At the inner bearing." }
    id = team.lead.send(Server.dimensions.add(first, "mm"))
    (edited, replaced) = each(
      (Details { ..first, name: "Axle radius" }, "It was called Axle diameter."),
      (Details { ..first, description: "" }, "How it was measured: At the inner bearing."),
      (Details { ..first, asked: [:stowage] }, "It waited for Structures, Brakes, and Stowage."),
    )
    team.update(id, edited)
    expect team.bea.open_tab("/dimensions/{id}").texts(css(".timeline p"))[1..]
      == [replaced, "Lead engineer added this dimension"]
  })
}

test "the timeline says that a description is new" with test_tabs {
  play(() => {
    team = gather()
    id = team.add("Axle")
    team.describe(id, "At the inner bearing.")
    expect team.bea.open_tab("/dimensions/{id}").texts(css(".timeline p, blockquote"))[1..3]
      == ["At the inner bearing.", "It didn't say how it was measured."]
  })
}

test "a short history is shown whole, and an observer only reads it" with test_tabs {
  play(() => {
    team = gather()
    id = team.add("Axle")
    for number in 1..=12 { team.sam.send(Server.history.comment(id, "{number}")) }
    tab = invited("Oli").0.open_tab("/dimensions/{id}")
    expect tab.texts(css("blockquote")).join(" ") == "12 11 10 9 8 7 6 5 4 3 2 1"
    expect not tab.is_visible("Show earlier")
    expect tab.count(css(".timeline li")) == 13 and not tab.is_visible("Comment")
  })
}
