// The lead at their panel.
import test_tabs { css }
import server/scenarios { becomes_true, wait }
import ./main { play }
import ./people { invited }
import ./screens { in_fields, reopen_by_form, type_range }
import ./team { gather, look, set_limits }
import ../share/ranges

with scenarios, test_tabs

test "the lead narrows by button, by slider and by typing, until it's settled" {
  play(() => {
    team = gather()
    tab = team.lead.open_tab("/dimensions/{team.add_with_limits("Axle")}")
    tab.click("Whole overlap")
    tab.click("Agree 410 to 430 mm")
    tab.click("Upper half")
    expect tab.texts(css(".unsaved .low, .unsaved .high")) == ["420", "430"]
    expect in_fields(tab) == ("420", "430")
    tab.click("Agree 420 to 430 mm")

    // The slider has a hundred stops, so each is a tenth.
    tab.type("Low end", "25")
    tab.click("Agree 422.5 to 430 mm")
    type_range(tab, "424", "424")
    expect tab.value("Low end") == "15"
    tab.click("Settle at 424 mm")
    expect tab.texts(css(".step .high")) == ["430", "430", "430", "424"]
    expect tab.is_visible("Settled")
      and not tab.is_visible("Lowest")
      and tab.count(css(".unsaved")) == 0
  })
}

test "moving one thumb leaves the other end as it was typed" {
  play(() => {
    team = gather()
    tab = team.lead.open_tab("/dimensions/{team.add_with_limits("Axle")}")

    // The slider stops at every 0.2 from 410, so neither of these is at a stop.
    type_range(tab, "412.05", "420.05")
    (thumb, stop, expected) = each(
      ("Low end", "20", "Agree 414 to 420.05 mm"),
      ("High end", "60", "Agree 412.05 to 422 mm"),
      ("Low end", "51", "Settle at 420.2 mm"),
    )
    tab.type(thumb, stop)
    expect tab.texts(css(".panel .primary")) == [expected]
  })
}

test "a range that can't be agreed gets a warning as it's typed" {
  play(() => {
    team = gather()
    id = team.add_with_limits("Axle")
    team.narrow(id, 415, 425)
    tab = team.lead.open_tab("/dimensions/{id}")
    type_range(tab, "405", "440")
    expect tab.is_visible("That's outside the limits of Bea (Brakes) and Tom (Stowage).")
    type_range(tab, "412", "420")
    expect tab.is_visible("That's outside the range that's already agreed.")
    expect not tab.is_visible("Whole overlap")
  })
}

test "a step that new limits overtake is refused, and the lead is told whose they are" {
  play(() => {
    team = gather()
    id = team.add_with_limits("Axle")
    tab = team.lead.open_tab("/dimensions/{id}")
    tab.click("Midpoint")
    tab.set_network(:late_request(2s))
    tab.click("Settle at 420 mm")
    set_limits(team.bea, id, each<ranges.Value>(425, 440), 500)
    wait(10s)
    expect tab.has_text(
      css("body"),
      "420 mm isn't inside everyone's limits. Bea (Brakes) now accepts only",
    )
    expect look(team.lead, id).agreement is none
  })
}

test "the panel says what the next step is waiting for" {
  play(() => {
    team = gather()
    id = team.add("Axle")
    set_limits(team.sam, id, 400, 450)
    tab = team.lead.open_tab("/dimensions/{id}")
    expect tab.is_visible("You can narrow once there are limits from Brakes and Stowage.")
    set_limits(team.bea, id, 400, 450)
    set_limits(team.tom, id, 460, 470)
    expect becomes_true(15s, () => tab.has_text(css(".panel"), "close the gap"))
  })
}

test "the lead reopens a settled dimension with a reason, and can agree it as before" {
  play(() => {
    team = gather()
    id = team.add_with_limits("Axle")
    team.narrow(id, 412, 412)
    tab = team.lead.open_tab("/dimensions/{id}")
    reopen_by_form(tab, reason: "The loads are being checked.")
    expect tab.is_visible("Reopened by Lead engineer: The loads are being checked.")
    tab.click("As before")
    tab.click("Settle at 412 mm")
    expect tab.is_visible("Settled") and tab.count(css(".verdict")) == 0
  })
}

test "the agreed range can't be agreed again until it's reopened, and the board then says so" {
  play(() => {
    team = gather()
    tab = team.lead.open_tab("/dimensions/{team.add_agreed_track()}")
    type_range(tab, "120", "180")
    expect tab.texts(css(".consequences .alert")) == ["That's the range that's already agreed."]
    reopen_by_form(tab)
    expect team.lead.open_tab("/").texts(css(".board :is(small, .badge, span.agreed, .room)"))
      == ["Has to be agreed again", "Reopened", "was 120 to 180 mm", "100 mm"]
  })
}

test "a specialist and an observer can't see the lead's controls" {
  play(() => {
    team = gather()
    id = team.add_with_limits("Axle")
    team.narrow(id, 415, 425)
    for other in [copy team.sam, invited("Oli").0] {
      tab = other.open_tab("/dimensions/{id}")
      expect not tab.is_visible("Agree range") and not tab.is_visible("Reopen by hand…")
    }
  })
}
