// Limits on a stack-up that reopen its parts, and parts whose rewording is their stack-ups' too.
import tasks
import test_tabs
import server/scenarios { kill, start }
import ./gear { Gear, add_clearance, agreed_gear, new_gear }
import ./main { play }
import ./people { invited }
import ./team { limits_on, look, narrowing, position, replace_limits, set_limits, setting }

with scenarios, test_tabs

test "new limits that exclude any of an agreed span reopen every part" {
  play(() => {
    Gear { team, leg, tire, stowed } = agreed_gear()
    set_limits(team.tom, stowed, 3075, 3200)
    expect team.statuses([leg, tire, stowed]) == [:narrowing, :narrowing, :narrowing]
    expect team.entry_counts([leg, tire, stowed]) == [5, 5, 3]

    set_limits(team.tom, stowed, 3000, 3199.999)
    expect team.statuses([leg, tire, stowed]) == [:reopened, :reopened, :reopened]
    expect team.entry_counts([leg, tire, stowed]) == [6, 6, 4]
    expect team.last_entry(leg) == [
      "Tom reopened it, by way of a stack-up",
      "Limits on Stowed length reopened the agreed 2500 to 2600 mm.",
    ]

    set_limits(team.tom, stowed, 3000, 3200)
    expect team.statuses([leg, tire, stowed]) == [:reopened, :reopened, :reopened]
    expect team.sam.open_tab("/dimensions/{tire}")
      .is_visible("Reopened by Tom, through limits on Stowed length")
  })
}

test "nothing reopens while a part isn't agreed" {
  play(() => {
    Gear { team, leg, tire, stowed } = new_gear()
    team.narrow(leg, 2500, 2600)
    set_limits(team.tom, stowed, 0, 1)
    expect team.statuses([leg, tire, stowed]) == [:narrowing, :ready, :conflict]
  })
}

test "a reopening doesn't spread to the parts of another stack-up" {
  play(() => {
    Gear { team, leg, tire, stowed } = new_gear()
    (bay, clearance) = add_clearance(team, tire)
    team.narrow(leg, 2500, 2500)
    team.narrow(bay, 1300, 1300)
    team.narrow(tire, 1200, 1200)
    set_limits(team.tom, clearance, 110, 150)
    expect team.statuses([bay, tire, clearance, stowed, leg])
      == [:reopened, :reopened, :reopened, :reopened, :settled]
  })
}

test "restoring a stack-up reopens its parts if they no longer fit" {
  play(() => {
    Gear { team, leg, tire, stowed } = new_gear()
    team.set_archived(stowed, true)
    fits = each(true, false)
    if fits { team.narrow(leg, 2560, 2560) } else { team.narrow(leg, 2650, 2650) }
    team.narrow(tire, 1280, 1280)
    team.set_archived(stowed, false)
    expect team.statuses([leg, tire, stowed])
      .all(it => if fits { it is :settled } else { it is :reopened })
    expect team.sam.open_tab("/dimensions/{leg}")
        .is_visible("Reopened by Lead engineer, through limits on Stowed length")
      != fits
  })
}

test "if the last step races tighter limits, it's either refused or reopened" {
  play(() => {
    Gear { team, leg, tire, stowed } = new_gear()
    team.narrow(leg, 2500, 2600)
    racing = [
      team.lead.new_call(narrowing(team.lead, tire, 1150, 1200)),
      team.tom.new_call(setting(team.tom, stowed, position(3000, 3190))),
    ]
    simulate(only: [], () => {
      replies = tasks.map_index(2, i => racing[i].send())
      expect replies[1].status() == 200
      expect team.statuses([leg, tire]).map(it => it.name).join(" ")
        == if replies[0].status() == 200 { "reopened reopened" } else { "narrowing ready" }
    })
  })
}

// ## Limits that come back

test "limits that come back to a stack-up reopen its parts, in the lead's name" {
  play(() => {
    Gear { team, leg, tire, stowed } = new_gear()
    tia = invited("Tia", :stowage).0
    set_limits(tia, stowed, 2900, 3300)
    team.set_disabled("Tom", true)
    replace_limits(tia, stowed, "Tom")
    team.narrow(leg, 2650, 2650)
    team.narrow(tire, 1280, 1280)
    kill()
    start([])
    is_archived = each(false, true)
    team.set_archived(stowed, is_archived)
    team.set_disabled("Tom", false)
    if is_archived {
      expect team.statuses([leg, tire]) == [:settled, :settled]
      team.set_archived(stowed, false)
    }

    expect limits_on(tia, stowed) == ["Tia 2900 to 3300 mm", "Tom 3000 to 3200 mm"]
    expect team.statuses([leg, tire]) == [:reopened, :reopened]
    expect team.last_entry(tire) == [
      "Lead engineer reopened it, by way of a stack-up",
      "Limits on Stowed length reopened the agreed 1280 mm.",
    ]
  })
}

// The tire is in both, and would also be reopened by Tom's own limits on it.
test "each stack-up is judged by what was agreed before the save" {
  play(() => {
    Gear { team, leg, tire, stowed } = new_gear()
    (bay, clearance) = add_clearance(team, tire)
    set_limits(team.tom, tire, 1150, 1200)
    tia = invited("Tia", :stowage).0
    team.set_role("Tom", :observer)
    for id in [leg[..], tire, stowed, clearance] {
      set_limits(tia, id, 0, 4000)
      replace_limits(tia, id, "Tom")
    }

    team.narrow(leg, 2650, 2650)
    team.narrow(tire, 1280, 1280)
    team.narrow(bay, 1300, 1300)
    counts = team.entry_counts([leg, tire, bay, stowed, clearance])
    team.set_role("Tom", :stowage)
    expect team.statuses([leg, tire, bay]) == [:reopened, :reopened, :reopened]
    expect team.entry_counts([leg, tire, bay, stowed, clearance]) == counts.map(it => it + 1)
    expect team.last_entry(leg) == [
      "Lead engineer brought back Tom's limits of 2400 to 2650 mm",
      "Limits on Stowed length reopened the agreed 2650 mm.",
    ]
    expect tia.open_tab("/dimensions/{leg}")
      .is_visible("Reopened by Lead engineer, through limits on Stowed length")
  })
}

// ## Rewording

test "rewording a part rewords its stack-up, and reopens no other part" {
  play(() => {
    Gear { team, leg, tire, stowed } = agreed_gear()
    stale = setting(team.tom, stowed, position(3000, 3200))
    tab = team.lead.open_tab("/dimensions/{tire}")
    tab.click("Edit")
    tab.type("Name", "Tire radius")
    expect tab.is_visible(
      "This counts as rewording Stowed length, where limits will have to be saved again."
    )
    tab.click("Save")
    expect team.statuses([tire, stowed, leg]) == [:reopened, :reopened, :narrowing]
    expect team.sam.open_tab("/dimensions/{stowed}").is_visible("To be confirmed")
    expect team.last_entry(stowed) == [
      "Lead engineer reworded one of its parts",
      "Rewording Tire radius counts as rewording this too.",
    ]
    expect team.narrow(leg, 2500, 2550) fails e
      and e.message
        == "Stowage has to confirm its limits on Stowed length before a range can be agreed."
    expect team.tom.send(stale) fails e and e.message.contains("has been reworded")
    set_limits(team.tom, stowed, 3000, 3200)
    team.narrow(leg, 2500, 2550)
  })
}

test "a stack-up's own rewording reopens no part, and a part's new spacing rewords nothing" {
  play(() => {
    Gear { team, leg, tire, stowed } = agreed_gear()
    team.rename(leg, "LEG  length")
    expect look(team.tom, stowed).limits[0].is_confirmed
    team.rename(stowed, "Folded length")
    expect team.statuses([leg, tire, stowed]) == [:narrowing, :narrowing, :waiting]
  })
}

test "an archived stack-up takes in a rewording as it's restored, even one that was undone" {
  play(() => {
    Gear { team, leg, tire, stowed } = new_gear()
    team.set_archived(stowed, true)
    team.rename(tire, "Tire radius")
    team.rename(tire, "Tire diameter")
    expect look(team.tom, stowed).limits[0].is_confirmed and team.entry_counts([stowed]) == [3]
    team.set_archived(stowed, false)
    expect team.last_entry(stowed)
      == ["Lead engineer restored it", "Rewording Tire diameter counts as rewording this too."]
    expect team.narrow(leg, 2500, 2550) fails e and e.message.contains("confirm its limits")

    // That's taken in only once.
    set_limits(team.tom, stowed, 3000, 3200)
    for is_archived in [true, false] { team.set_archived(stowed, is_archived) }
    team.narrow(leg, 2500, 2550)
  })
}
