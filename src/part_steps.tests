// The steps on a part that its stack-ups allow.
import tasks
import server/scenarios
import ./gear { Gear, add_clearance, new_gear, span_on }
import ./main { play }
import ./people { invited }
import ./team { look, narrowing, set_limits, withdraw_limits }

with scenarios

test "a step is refused if the span would be wholly outside someone's limits" {
  play(() => {
    Gear { team, leg, tire, stowed } = new_gear()
    expect team.narrow(leg, 2650, 2650) fails e
      and e.message == "Stowed length would be at least 25 mm beyond the limits of Tom (Stowage)."
    team.narrow(leg, 2625, 2625)
    expect team.narrow(tire, 1150.001, 1150.001) fails e and e.message.contains(" 0.0005 mm beyond")
    team.narrow(tire, 1150, 1150)
    expect look(team.sam, stowed).status is :settled and span_on(team, stowed) == "3200 mm"
  })
}

test "the last part is agreed only if all of the span is inside everyone's limits" {
  play(() => {
    Gear { team, leg, tire, stowed } = new_gear()
    team.narrow(leg, 2500, 2600)
    expect team.narrow(tire, 1150, 1250) fails e
      and e.message == "Stowed length could be up to 25 mm beyond the limits of Tom (Stowage)."

    // Sam wasn't asked, but his limits bind, and are missed by more.
    set_limits(team.sam, stowed, 3105, 3300)
    expect team.narrow(tire, 1150, 1250) fails e
      and e.message.contains("30 mm beyond the limits of Sam")
    set_limits(team.sam, stowed, 3075, 3300)
    team.narrow(tire, 1150, 1200)
    expect span_on(team, stowed) == "3075 to 3200 mm"
  })
}

test "a step waits for each discipline that a stack-up asks, unless that's archived" {
  play(() => {
    Gear { team, leg, stowed, .. } = new_gear()
    withdraw_limits(team.tom, stowed)
    expect team.narrow(leg, 2500, 2600) fails e
      and e.message == "Stowage has to state limits on Stowed length before a range can be agreed."
    team.set_archived(stowed, true)
    team.narrow(leg, 2500, 2600)
  })
}

test "a stack-up that has no span lets a step through" {
  play(() => {
    Gear { team, leg, tire, .. } = new_gear()
    set_limits(team.sam, tire, 1300, 1400)
    team.narrow(leg, 2650, 2650)
  })
}

test "each of a part's stack-ups has to allow its step" {
  play(() => {
    Gear { team, leg, tire, stowed } = new_gear()
    (bay, clearance) = add_clearance(team, tire)
    team.narrow(leg, 2500, 2500)
    team.narrow(bay, 1300, 1300)
    expect team.narrow(tire, 1260, 1260) fails e
      and e.message.starts_with("Tire clearance would be at least 10 mm")
    team.narrow(tire, 1200, 1200)
    expect team.statuses([stowed, clearance]) == [:settled, :settled]
  })
}

test "if two leads take steps that only fit apart, one is refused" {
  play(() => {
    Gear { team, leg, tire, .. } = new_gear()
    lou = invited("Lou", :lead).0
    racing = [
      team.lead.new_call(narrowing(team.lead, leg, 2625, 2625)),
      lou.new_call(narrowing(lou, tire, 1280, 1280)),
    ]
    simulate(only: [], () => {
      replies = tasks.map_index(2, i => racing[i].send())
      expect replies.map(it => it.status()).sorted() == [200, 400]
      expect team.statuses([leg, tire]).count(it => it is :settled) == 1
    })
  })
}
