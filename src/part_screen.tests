// Reads back what a part's screen, and the lead's turn, say of its stack-ups.
import test_tabs { BrowserTab, css }
import server/scenarios
import ../share/ranges { Value }
import ./gear { Gear, add_clearance, adding_up, agreed_gear, new_gear, times }
import ./main { play }
import ./screens { place, turns, type_range }
import ./team { Team, look, set_limits, withdraw_limits }

with scenarios, test_tabs

fn listed(tab: BrowserTab) -> List<Text> { tab.texts(css(".stack-ups :is(a, small, .badge)")) }

fn drawn(tab: BrowserTab) -> List<Text> {
  tab.texts(css(".leeway :is(small, .low, .high, .missing)"))
}

// What the board says holds up each dimension, as in "Leg length: Held up by Stowed length".
fn held_up(team: Team) -> List<Text> {
  lines = team.sam.open_tab("/").texts(css(".board :is(.row-link, small.warning)"))
  var found = List<Text>()
  for i, line in lines {
    if line.starts_with("Held up") { found.push("{lines[i - 1]}: {line}") }
  }

  found
}

test "once the other parts are agreed, the lead's turn and steps are inside what's left" {
  play(() => {
    Gear { team, leg, tire, .. } = new_gear()
    tab = team.lead.open_tab("/dimensions/{tire}")
    expect listed(tab) == ["Stowed length", "Leaves this 700 to 1600 mm", "Ready to narrow"]
    expect drawn(tab) == ["Stowed length", "700", "1600"]

    team.narrow(leg, 2500, 2600)
    tab.reload()
    expect listed(tab) == ["Stowed length", "Leaves this 1000 to 1200 mm", "Narrowing"]
    expect drawn(tab) == ["Stowed length", "1000", "1200"]

    // The axis runs from 988.8 to 1291.2.
    expect place(tab, ".leeway .bar") == "left: 3.7%; width: 66.14%;"
    expect turns(team.lead.open_tab("/"))
      == ["Tire diameter", "Take the first step, inside 1150 to 1200 mm"]
    type_range(tab, "1150", "1250")
    expect tab.is_visible("That's outside the range that Stowed length leaves.")
    tab.click("Upper half")
    expect tab.is_visible("Agree 1175 to 1200 mm")
    tab.click("All that's left")
    tab.click("Agree 1150 to 1200 mm")
    expect tab.is_visible("The step is saved.")
  })
}

test "before that, a typed step gets a warning just if it would be refused" {
  play(() => {
    Gear { team, leg, stowed, .. } = new_gear()
    set_limits(team.tom, stowed, 3000, 3050)
    tab = team.lead.open_tab("/dimensions/{leg}")
    type_range(tab, "2475.001", "2475.001")
    expect tab.is_visible("That's outside the range that Stowed length leaves.")
    tab.click("Settle at 2475.001 mm")
    expect tab.has_text(css(".form-error"), "Stowed length would be at least 0.001 mm beyond")
    type_range(tab, "2400", "2650")
    expect tab.count(css(".consequences .alert")) == 0
    tab.click("Agree 2400 to 2650 mm")
    expect tab.is_visible("The step is saved.") and room(team, leg) == "75 mm"

    // The slider has 76 stops, a millimeter apart.
    tab.type("Low end", "75")
    expect tab.is_visible("Settle at 2475 mm")
    tab.click("All that's left")
    tab.click("Agree 2400 to 2475 mm")
    expect look(team.lead, leg).agreement?.step == 2
  })
}

test "limits that conflict leave a part the values at which the span reaches both" {
  play(() => {
    Gear { team, leg, stowed, .. } = new_gear()
    set_limits(team.sam, stowed, 2900, 2990)
    expect room(team, leg) == "15 mm" and held_up(team).is_empty()

    // The tire can add only 65 mm more at its largest than at its smallest.
    set_limits(team.tom, stowed, 3055.001, 3200)
    expect room(team, leg) == "None"
    expect held_up(team) == ["Leg length: Held up by Stowed length"]
  })
}

test "a part can be left just one value that everyone accepts" {
  play(() => {
    Gear { team, leg, tire, .. } = new_gear()
    team.narrow(leg, 2625, 2625)
    tab = team.lead.open_tab("/dimensions/{tire}")
    expect drawn(tab) == ["Stowed length", "750", "1150"]
    tab.click("All that's left")
    tab.click("Settle at 1150 mm")
    expect listed(tab)[2] == "Settled"
  })
}

test "if no range is left, the screen says so and it isn't the lead's turn" {
  play(() => {
    Gear { team, leg, tire, .. } = new_gear()
    team.narrow(leg, 2400, 2650)
    tab = team.lead.open_tab("/dimensions/{tire}")
    expect drawn(tab) == ["Stowed length", "No range is left"]
    expect tab.texts(css(".panel p"))
      == ["Stowed length leaves this no range, with its other parts and its limits as they are."]
    expect turns(team.lead.open_tab("/")).is_empty()
  })
}

test "each stack-up leaves its own range, and the lead has what they share" {
  play(() => {
    Gear { team, leg, tire, stowed } = new_gear()
    (bay, _) = add_clearance(team, tire)
    team.narrow(leg, 2500, 2500)
    team.narrow(bay, 1300, 1300)
    expect drawn(team.sam.open_tab("/dimensions/{tire}"))
      == ["Stowed length", "1000", "1400", "Tire clearance", "1150", "1250"]
    set_limits(team.tom, stowed, 3100, 3200)
    expect turns(team.lead.open_tab("/"))[1] == "Take the first step, inside 1200 to 1250 mm"
    set_limits(team.tom, stowed, 3130, 3200)
    expect team.lead.open_tab("/dimensions/{tire}").texts(css(".panel p"))
      == ["No value inside everyone's limits here is left by Stowed length and Tire clearance."]
    expect held_up(team) == ["Tire diameter: Held up by Stowed length and Tire clearance"]
    expect turns(team.lead.open_tab("/")).is_empty()
  })
}

test "the lead is told why a stack-up would refuse every step" {
  play(() => {
    Gear { team, leg, stowed, .. } = new_gear()
    reason = if each(true, false) {
      team.rename(stowed, "Folded length")
      "Stowage has to confirm its limits on Folded length before a range can be agreed."
    } else {
      set_limits(team.tom, stowed, 2800, 2900)
      "Stowed length would be at least 75 mm beyond the limits of Tom (Stowage)."
    }

    expect team.lead.open_tab("/dimensions/{leg}").texts(css(".panel p")) == [reason]
    expect turns(team.lead.open_tab("/")).is_empty()
  })
}

test "an archived stack-up is listed, and leaves nothing to draw" {
  play(() => {
    Gear { team, leg, tire, stowed } = new_gear()
    team.set_archived(stowed, true)
    team.narrow(leg, 2650, 2650)
    expect turns(team.lead.open_tab("/"))[1] == "Take the first step, inside 1150 to 1280 mm"
    team.narrow(tire, 1280, 1280)
    for id in [leg, tire] {
      tab = team.sam.open_tab("/dimensions/{id}")
      expect listed(tab) == ["Stowed length", "Archived, so it binds nothing", "In conflict"]
      expect drawn(tab).is_empty()
    }
  })
}

test "a reopened part says that its stack-ups also count, unless they're archived" {
  play(() => {
    Gear { team, leg, tire, stowed } = agreed_gear()
    set_limits(team.tom, stowed, 3000, 3199.999)
    for (id, was) in [(copy leg, "2500 to 2600 mm"), (tire, "1150 to 1200 mm")] {
      expect team.sam.open_tab("/dimensions/{id}").texts(css(".verdict p")) == [
        "{was} is inside this part's own limits, but its stack-ups also count. It's open until a lead engineer agrees a range again.",
      ]
    }

    team.set_archived(stowed, true)
    expect team.sam.open_tab("/dimensions/{leg}").texts(css(".verdict p")) == [
      "2500 to 2600 mm is inside everyone's limits now, but it's open until a lead engineer agrees a range again.",
    ]
  })
}

test "a reopened part is offered its old range only if that's inside what's left" {
  play(() => {
    Gear { team, leg, tire, stowed } = agreed_gear()
    set_limits(team.tom, stowed, 3000, 3199.999)
    expect team.statuses([leg, tire]) == [:reopened, :reopened]
    tab = team.lead.open_tab("/dimensions/{leg}")
    expect tab.has_text(css(".panel"), "Choose from 2400 to 2624.999 mm.")
    tab.click("As before")
    tab.click("Agree 2500 to 2600 mm")
    tab.visit("/dimensions/{tire}")
    expect tab.has_text(css(".panel"), "Choose from 1150 to 1199.998 mm.")
    expect not tab.is_visible("As before") and room(team, tire) == "49.998 mm"
  })
}

type Offset = Int where 0 <= it <= 30

test "any step that the screen suggests is accepted" (
  toms: (Offset, Offset),
  sams: (Offset, Offset)?,
  presses: [(Bool, u8); 4],
) {
  set_time_limit(5m)
  play(() => {
    Gear { team, leg, tire, stowed } = new_gear()
    for (specialist, drawn) in [(copy team.tom, some(toms)), (copy team.sam, sams)] {
      (one, other) = drawn else continue
      set_limits(
        specialist,
        stowed,
        Value(2975 + 10 * min(one, other)),
        Value(2975 + 10 * max(one, other)),
      )
    }

    for (is_leg, choice) in presses {
      tab = team.lead.open_tab("/dimensions/{if is_leg { leg } else { tire }}")
      offered = tab.texts(css(".proposals button"))
      if offered.is_empty() { continue }
      tab.click(offered[Int(choice) % offered.size])
      expect tab.count(css(".consequences .alert")) == 0
      tab.click(css(".panel .primary"))
      expect tab.is_visible("The step is saved.")
    }
  })
}

// ## On the board

test "a part that a stack-up leaves no range is held up, and still ready to narrow" {
  play(() => {
    Gear { team, leg, tire, .. } = new_gear()
    expect held_up(team).is_empty()
    team.narrow(leg, 2400, 2650)
    expect held_up(team) == ["Tire diameter: Held up by Stowed length"]
    expect team.lead.open_tab("/").texts(css(".board tr:has([href$='{tire}']) :is(small, .badge)"))
      == ["Everyone's limits overlap", "Held up by Stowed length", "Ready to narrow"]
    team.narrow(leg, 2500, 2600)
    expect held_up(team).is_empty()
  })
}

test "the board names just the stack-up that the lead's panel does" {
  play(() => {
    Gear { team, leg, tire, .. } = new_gear()
    (_, clearance) = add_clearance(team, tire)
    team.narrow(leg, 2400, 2650)
    team.rename(clearance, "Tire gap")
    expect held_up(team) == ["Tire diameter: Held up by Tire gap", "Bay depth: Held up by Tire gap"]
    expect team.lead.open_tab("/dimensions/{tire}").texts(css(".panel p"))
      == ["Stowage has to confirm its limits on Tire gap before a range can be agreed."]
    team.set_archived(clearance, true)
    expect held_up(team) == ["Tire diameter: Held up by Stowed length"]
  })
}

test "a stack-up that takes none of a part's room doesn't hold it up" {
  play(() => {
    Gear { team, leg, tire, .. } = new_gear()
    _ = add_clearance(team, tire)
    team.narrow(leg, 2500, 2600)
    set_limits(team.sam, tire, 1250, 1280)
    expect held_up(team) == ["Tire diameter: Held up by Stowed length"]
  })
}

test "a part isn't held up if it would offer no step anyway" {
  play(() => {
    Gear { team, leg, tire, stowed } = new_gear()
    team.narrow(leg, 2500, 2600)
    match each("settled", "unheard", "in conflict") {
      "settled" => team.narrow(tire, 1200, 1200)
      "unheard" => withdraw_limits(team.bea, tire)
      else => set_limits(team.bea, tire, 1300, 1400)
    }

    team.rename(stowed, "Folded length")
    expect held_up(team) == ["Leg length: Held up by Folded length"]
  })
}

// ## Room left

// A part's figure on the board, which its screen has to have too.
fn room(team: Team, id: Str) -> Text {
  on_board = team.sam.open_tab("/").texts(css(".board tr:has([href$='{id}']) .room"))
  on_screen = team.sam.open_tab("/dimensions/{id}").texts(css(".figures > :last-child > *"))
  expect on_screen == ["Room left", on_board[0]]
  copy on_board[0]
}

test "a part's room is only what its stack-up leaves it" {
  play(() => {
    Gear { team, leg, tire, stowed } = new_gear()
    expect [room(team, leg), room(team, tire)] == ["225 mm", "130 mm"]
    team.narrow(leg, 2400, 2650)
    expect [room(team, leg), room(team, tire)] == ["225 mm", "None"]
    team.narrow(leg, 2500, 2600)
    expect [room(team, leg), room(team, tire)] == ["100 mm", "50 mm"]

    // A stack-up that's waiting to hear from someone leaves as much as it did.
    team.rename(stowed, "Folded length")
    expect room(team, tire) == "50 mm"
    team.set_archived(stowed, true)
    expect room(team, tire) == "130 mm"
  })
}

test "before the other parts are agreed, a part has only the room that it could be settled in" {
  play(() => {
    Gear { team, leg, tire, stowed } = new_gear()
    expect [room(team, leg), room(team, tire)] == ["225 mm", "130 mm"]
    set_limits(team.tom, stowed, 3000, 3050)
    expect [room(team, leg), room(team, tire)] == ["75 mm", "130 mm"]
    expect turns(team.lead.open_tab("/"))[..2]
      == ["Leg length", "Take the first step, inside 2400 to 2475 mm"]
    tab = team.lead.open_tab("/dimensions/{leg}")
    expect tab.has_text(css(".panel"), "Choose from 2400 to 2475 mm.")
    tab.click("Midpoint")
    tab.click("Settle at 2437.5 mm")
    expect look(team.lead, leg).status is :settled
  })
}

test "a part that's subtracted is left room too, unless another part has no range" {
  play(() => {
    Gear { team, tire, .. } = new_gear()
    (bay, clearance) = add_clearance(team, tire)
    set_limits(team.tom, clearance, 160, 200)
    for (id, left) in [(copy bay, "1310 to 1400 mm"), (copy tire, "1150 to 1240 mm")] {
      expect team.lead.open_tab("/dimensions/{id}").has_text(css(".panel"), "Choose from {left}.")
    }

    for specialist in team.specialists() { withdraw_limits(specialist, bay) }

    expect room(team, tire) == "130 mm"
  })
}

test "a part's room is what its own limits and all of its stack-ups share" {
  play(() => {
    Gear { team, leg, tire, stowed } = new_gear()
    (bay, _) = add_clearance(team, tire)
    team.narrow(leg, 2500, 2500)
    team.narrow(bay, 1300, 1300)
    for (lowest, left) in [(3110, "30 mm"), (3125, "0 mm"), (3126, "None")] {
      set_limits(team.tom, stowed, Value(lowest), 3200)
      expect room(team, tire) == left
    }
  })
}

test "a stack-up bounds the room of a part that has no limits yet" {
  play(() => {
    Gear { team, leg, .. } = new_gear()
    team.narrow(leg, 2500, 2600)
    spacer = team.add("Spacer")
    whole = team.lead.send(adding_up("Reach", [times(1, leg), times(1, spacer)]))
    set_limits(team.tom, whole, 2510, 2640)
    expect room(team, spacer) == "30 mm"
  })
}
