// A specialist at their form.
import test_tabs { BrowserTab, css }
import server/scenarios { becomes_true, wait }
import ../share/ranges { Range, number }
import ./main { play }
import ./people { invited }
import ./screens { in_fields, type_range }
import ./team { gather, limits_on, look, set_limits }
import ./history

with scenarios, test_tabs

fn consequences(tab: BrowserTab) -> List<Text> { tab.texts(css(".consequences p")) }

test "a specialist states limits, changes them and withdraws them" {
  play(() => {
    team = gather()
    id = team.add("Axle")
    tab = team.bea.open_tab("/dimensions/{id}")
    type_range(tab, "410", "500.5")
    tab.type("Reason", "The heat pack has to fit.")
    tab.click("Save limits")
    expect tab.texts(css(".reasons p")) == ["410 to 500.5 mm", "The heat pack has to fit."]
    expect tab.count(css(".unsaved")) == 0

    tab.reload()
    expect in_fields(tab) == ("410", "500.5")
    tab.type("Lowest", "-3")
    tab.click("Save limits")
    expect limits_on(team.lead, id) == ["Bea -3 to 500.5 mm"]

    tab.click("Withdraw limits")
    tab.click("Withdraw")
    expect limits_on(team.lead, id).is_empty() and tab.value("Lowest") == ""
  })
}

test "a mistake is explained, and what was typed stays" {
  play(() => {
    team = gather()
    id = team.add("Axle")
    tab = team.bea.open_tab("/dimensions/{id}")
    type_range(tab, "500", "410")
    tab.type("Reason", " ")
    tab.click("Save limits")
    expect tab.is_visible("The lowest value can't be above the highest.")
    expect tab.is_visible("Give a reason, in up to 500 characters.")
    expect tab.value("Lowest") == "500" and limits_on(team.lead, id).is_empty()
  })
}

test "the form says what typed limits would do, before they're saved" {
  play(() => {
    team = gather()
    id = team.add_with_limits("Axle")
    team.narrow(id, 415, 425)
    tab = team.bea.open_tab("/dimensions/{id}")
    expect consequences(tab).is_empty()
    type_range(tab, "390", "500")
    expect consequences(tab) == ["The overlap would be 400 to 430 mm."]
    expect tab.texts(css(".unsaved .low, .unsaved .high")) == ["390", "500"]

    type_range(tab, "442", "500")
    expect consequences(tab) == [
      "Saving reopens this dimension, since the agreed 415 to 425 mm isn't inside these limits.",
      "These conflict with Tom (Stowage), by 12 mm.",
    ]
    expect look(team.lead, id).status is :narrowing
    tab.click("Save limits")
    expect tab.is_visible("Reopened by new limits from Bea")
  })
}

test "limits are saved once, whatever the network does" {
  play(() => {
    team = gather()
    id = team.add_with_limits("Axle")
    tab = team.bea.open_tab("/dimensions/{id}")
    tab.type("Lowest", "412")
    tab.set_network(each(:lost_request(1), :lost_reply(1), :repeat(5s)))
    tab.click("Save limits")
    wait(45s)
    expect limits_on(team.lead, id)[1] == "Bea 412 to 500 mm"
    expect team.lead.send(Server.history.of(id)).size == 5
  })
}

test "a form follows limits that were changed on another device, and keeps what's typed" {
  play(() => {
    team = gather()
    id = team.add_with_limits("Axle")
    tab = team.bea.open_tab("/dimensions/{id}")
    tab.type("Highest", "480")
    set_limits(team.bea, id, 405, 500)
    expect becomes_true(15s, () => tab.is_visible("405 to 500 mm"))
    tab.click("Save limits")
    tab.click("Save limits")
    expect limits_on(team.lead, id)[1] == "Bea 405 to 480 mm"
  })
}

test "a specialist who has moved states the same limits for their new discipline" {
  play(() => {
    team = gather()
    id = team.add("Axle")
    set_limits(team.bea, id, 410, 500)
    team.set_role("Bea", :stowage)
    tab = team.bea.open_tab("/dimensions/{id}")
    tab.click("Save limits")
    expect tab.is_visible("Your limits are saved.")
    expect look(team.lead, id).unheard == [:structures, :brakes]
  })
}

test "a lead and an observer have no form for limits" {
  play(() => {
    team = gather()
    id = team.add_with_limits("Axle")
    for other in [copy team.lead, invited("Oli").0] {
      expect not other.open_tab("/dimensions/{id}").is_visible("Save limits")
    }
  })
}

test "the fields print any value as the drawing does, however it got there" (
  first: Range,
  second: Range,
) {
  play(() => {
    team = gather()
    id = team.add("Axle")
    set_limits(team.bea, id, first.low, first.high)
    tab = team.bea.open_tab("/dimensions/{id}")
    expect in_fields(tab) == (number(first.low), number(first.high))

    // Tidying a field isn't an edit, so the form follows another device and needs only one press.
    set_limits(team.bea, id, second.low, second.high)
    wait(5s)
    expect in_fields(tab) == (number(second.low), number(second.high))
    type_range(tab, number(first.low), "1000000000.00")
    tab.press_in("Highest", "0")
    expect tab.value("Highest") == "1000000000.000"
    tab.click("Save limits")
    expect look(team.bea, id).my_position?.range == Range { low: first.low, high: 1_000_000_000 }
    expect in_fields(tab) == (number(first.low), "1000000000")
  })
}
