// Reads back what a dimension's screen draws and says.
import test_tabs { css }
import server/scenarios { becomes_true }
import ./main { play }
import ./people { invited }
import ./screens { figures, place }
import ./team { gather, set_limits }
import ../share/ranges

with scenarios, test_tabs

test "the ranges, their overlap and the steps are drawn to one scale" {
  play(() => {
    team = gather()
    id = team.add("Axle")
    set_limits(team.tom, id, 400, 460)
    set_limits(team.sam, id, 423, 500)
    set_limits(team.bea, id, 410, 450)
    team.narrow(id, 430, 450)
    team.narrow(id, 436.5, 450)
    tab = invited("Oli").0.open_tab("/dimensions/{id}")
    expect figures(tab) == [
      "Everyone accepts", "423 to 450 mm", "Agreed range", "436.5 to 450 mm", "Room left",
      "13.5 mm",
    ]
    expect tab.texts(css(".lane strong"))
      == ["Structures", "Brakes", "Stowage", "Overlap", "Step 1", "Step 2"]
    expect tab.texts(css(".lane small")) == ["Sam", "Bea", "Tom", "27 mm wide", "Agreed"]
    expect tab.texts(css(".bar .low")) == ["423", "410", "400", "423", "430", "436.5"]
    expect tab.texts(css(".bar .high")) == ["500", "450", "460", "450", "450", "450"]
    expect tab.texts(css(".reasons .figure")) == ["423 to 500 mm", "410 to 450 mm", "400 to 460 mm"]

    // The axis runs from 396 to 504, so 27 mm is a quarter of it.
    expect place(tab, ".structures .bar") == "left: 25%; width: 71.3%;"
    expect place(tab, ".outcome .bar") == "left: 25%; width: 25%;"
    expect place(tab, ".brakes .band.overlap") == "left: 25%; width: 25%;"
    expect place(tab, ".last .bar") == "left: 37.5%; width: 12.5%;"

    // Close up, it runs from 414.9 to 458.1.
    tab.click("Close up")
    expect place(tab, ".outcome .bar") == "left: 18.75%; width: 62.5%;"
    expect place(tab, ".stowage .bar.cut-low.cut-high") == "left: 0%; width: 100%;"
  })
}

test "each pair in conflict is named with its gap, widest first" {
  play(() => {
    team = gather()
    id = team.add("Axle")
    set_limits(team.sam, id, 440, 460)
    set_limits(team.bea, id, 450, 500)
    set_limits(team.tom, id, 400, 436.5)
    tab = team.lead.open_tab("/dimensions/{id}")
    expect tab.texts(css(".verdict p")) == [
      "Tom (Stowage) accepts at most 436.5 mm, but Bea (Brakes) needs at least 450 mm. The gap is 13.5 mm.",
      "Tom (Stowage) accepts at most 436.5 mm, but Sam (Structures) needs at least 440 mm. The gap is 3.5 mm.",
    ]
    expect figures(tab)
      == ["Everyone accepts", "No value", "Agreed range", "Not yet", "Gap to close", "13.5 mm"]
    expect place(tab, ".outcome.gap .bar") == "left: 37.5%; width: 12.5%;"
    expect tab.count(css(".overlap")) == 0
  })
}

test "a dimension with few limits or none says who is still to be heard" {
  play(() => {
    team = gather()
    id = team.add("Axle")
    tab = team.lead.open_tab("/dimensions/{id}")
    expect figures(tab)
      == ["Accepted so far", "No limits yet", "Agreed range", "Not yet", "Room left", "Open"]
    set_limits(team.bea, id, 5, 5)
    expect becomes_true(15s, () => tab.texts(css(".unheard strong")) == ["Structures", "Stowage"])
    expect figures(tab)
      == ["Accepted so far", "5 mm", "Agreed range", "Not yet", "Room left", "0 mm"]
  })
}

test "an open screen shows a reopening, and whose limits caused it" {
  play(() => {
    team = gather()
    id = team.add_with_limits("Axle")
    team.narrow(id, 420, 420)
    tab = team.sam.open_tab("/dimensions/{id}")
    expect tab.is_visible("Settled") and tab.count(css(".verdict")) == 0

    set_limits(team.bea, id, 424, 500)
    expect becomes_true(15s, () => tab.is_visible("Reopened by new limits from Bea"))
    expect tab.is_visible("The agreed 420 mm isn't inside the limits of Bea (Brakes).")
    expect figures(tab)
      == ["Everyone accepts", "424 to 430 mm", "Was agreed", "420 mm", "Room left", "6 mm"]

    set_limits(team.bea, id, 410, 500)
    expect becomes_true(
      15s,
      () => tab.has_text(css(".verdict"), "420 mm is inside everyone's limits now"),
    )
  })
}

test "the last six steps are drawn, and the agreed range runs through every lane" {
  play(() => {
    team = gather()
    id = team.add_accepting("Axle", 400, 500)
    for step in 1..=8 { team.narrow(id, ranges.Value(415 + step), 450) }
    tab = team.sam.open_tab("/dimensions/{id}")
    expect tab.texts(css(".step .low")) == ["418", "419", "420", "421", "422", "423"]
    expect place(tab, ".brakes .band.agreed") == "left: 25%; width: 25%;"
  })
}

test "the banner names whoever reopened it last, and not who changed their limits since" {
  play(() => {
    team = gather()
    id = team.add_with_limits("Axle")
    team.narrow(id, 412, 412)
    set_limits(team.bea, id, 415, 500)
    team.narrow(id, 428, 428)
    set_limits(team.tom, id, 380, 425)
    set_limits(team.sam, id, 400, 426)

    // It's open already, so this isn't the cause.
    if each(false, true) { team.rename(id, "Strut") }
    tab = team.lead.open_tab("/dimensions/{id}")
    expect tab.is_visible("Reopened by new limits from Tom")
    expect tab.has_text(css(".verdict"), "the limits of Sam (Structures) and Tom (Stowage).")
  })
}
