// Reads back what a stack-up's screen and its row on the board say.
import test_tabs { css }
import server/scenarios { becomes_true }
import ../share/ranges { Value }
import ./gear { Gear, agreed_gear, new_gear }
import ./main { play }
import ./screens { figures, place, turns, type_range }
import ./team { Team, set_limits }

with scenarios, test_tabs

fn board_row(team: Team) -> List<Text> {
  team.sam.open_tab("/")
    .texts(css(".board tr:has(.kind) :is(.row-link, .badge, small, span.agreed, .room)"))
}

test "a stack-up's screen has its formula, its parts, and its span beside the limits" {
  play(() => {
    Gear { team, leg, tire, stowed } = new_gear()
    tab = team.lead.open_tab("/dimensions/{stowed}")
    expect tab.is_visible("1 × Leg length + 0.5 × Tire diameter") and tab.count(css(".panel")) == 0
    expect figures(tab)
      == ["Everyone accepts", "3000 to 3200 mm", "Span", "2975 to 3290 mm", "Room left", "200 mm"]

    team.narrow(leg, 2500, 2600)
    expect becomes_true(15s, () => tab.texts(css(".span :is(.low, .high)")) == ["3075", "3240"])
    expect tab.texts(css(".parts :is(a, small, .badge)")) == [
      "Leg length", "Agreed: 2500 to 2600 mm", "Narrowing",
      "Tire diameter", "Overlap: 1150 to 1280 mm", "Ready to narrow",
    ]

    // The axis runs from 2990.4 to 3249.6.
    expect place(tab, ".span .bar") == "left: 32.64%; width: 63.66%;"
    expect board_row(team) == [
      "Stowed length",
      "Stack-up",
      "1 of 2 parts agreed",
      "Not heard from structures and brakes",
      "Narrowing",
      "–",
      "125 mm",
    ]
    tab.click("Tire diameter")
    expect tab.address().ends_with(tire)
  })
}

test "a specialist is warned before they reopen the parts, and the screen then says which" {
  play(() => {
    Gear { team, stowed, .. } = agreed_gear()
    expect board_row(team)[5] == "3075 to 3200 mm"
    tab = team.tom.open_tab("/dimensions/{stowed}")
    expect figures(tab)[2..4] == ["Agreed span", "3075 to 3200 mm"]
    type_range(tab, "3075", "3200")
    expect tab.count(css(".consequences .alert")) == 0
    type_range(tab, "3000", "3199.999")
    expect tab.has_text(css(".consequences"), "Saving reopens every part")
    tab.click("Save limits")
    expect tab.texts(css(".verdict strong"))
      == ["Reopened until a lead engineer agrees Leg length and Tire diameter again"]
    expect board_row(team)[2..5]
      == ["Waiting for Leg length and Tire diameter to be agreed again", "Reopened", "–"]
  })
}

test "a span that's wholly outside someone's limits is shown with whose, and the gap" {
  play(() => {
    Gear { team, stowed, .. } = new_gear()
    set_limits(team.tom, stowed, 2800, 2900)
    set_limits(team.sam, stowed, 2800, 2974.5)
    tab = team.bea.open_tab("/dimensions/{stowed}")
    expect tab.texts(css(".verdict p")) == [
      "Tom (Stowage) accepts only 2800 to 2900 mm. The gap to the span is 75 mm.",
      "Sam (Structures) accepts only 2800 to 2974.5 mm. The gap to the span is 0.5 mm.",
    ]
    expect figures(tab)[4..] == ["Gap to close", "75 mm"]
    expect board_row(team)[2..]
      == ["The span is outside the limits of Tom (Stowage)", "In conflict", "–", "gap of 75 mm"]
    expect turns(team.sam.open_tab("/")) == ["Stowed length", "Close a gap of 0.5 mm with the span"]
  })
}

test "a row gives the gap of the conflict that it names, and the screen gives both" {
  play(() => {
    Gear { team, leg, stowed, .. } = new_gear()
    set_limits(team.tom, stowed, 2905, 3200)
    set_limits(team.sam, stowed, 2800, 2900)
    expect board_row(team)[2..]
      == ["Sam (Structures) conflicts with Tom (Stowage)", "In conflict", "–", "gap of 5 mm"]
    expect figures(team.bea.open_tab("/dimensions/{stowed}"))[4..] == ["Gap to close", "75 mm"]
    expect figures(team.bea.open_tab("/dimensions/{leg}"))[4..] == ["Room left", "None"]

    set_limits(team.tom, stowed, 2900, 3200)
    expect board_row(team)[2..]
      == ["The span is outside the limits of Sam (Structures)", "In conflict", "–", "gap of 75 mm"]
  })
}

type End = Int where 0 <= it <= 14

test "whatever the limits, a row's gap is the one between the two that it names" (
  drawn: [(End, End); 3],
) {
  set_time_limit(5m)
  play(() => {
    Gear { team, stowed, .. } = new_gear()
    specialists = [(copy team.sam, "Sam"), (copy team.bea, "Bea"), (copy team.tom, "Tom")]
    var ranges: List<(Str, Int, Int)> = [("The span", 2975, 3290)]
    for i, (one, other) in drawn {
      (low, high) = (2800 + 50 * min(one, other) + i, 2800 + 50 * max(one, other) + i)
      set_limits(specialists[i].0, stowed, Value(low), Value(high))
      ranges.push((specialists[i].1, low, high))
    }

    row = board_row(team)
    named = ranges.filter(it => row[2].contains(it.0))
    expect row[5].starts_with("gap of") == (named.size == 2)
    if named is [one, other] {
      expect row[5] == "gap of {max(one.1 - other.2, other.1 - one.2)} mm"
    }
  })
}

test "with no span, the screens name the part that has no range" {
  play(() => {
    Gear { team, leg, stowed, .. } = new_gear()
    team.rename(leg, "Leg length\u{202e}")
    set_limits(team.sam, leg, 2700, 2800)
    tab = team.sam.open_tab("/dimensions/{stowed}")
    expect tab.is_visible("No span yet") and tab.is_visible("No range yet, in mm")
    expect tab.texts(css(".formula")) == ["1 × Leg length + 0.5 × Tire diameter"]
    expect board_row(team)[2..4] == ["Waiting for a range on Leg length", "Waiting for limits"]
  })
}
