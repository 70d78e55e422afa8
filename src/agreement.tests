import tasks
import server/scenarios { anonymous }
import ../share/status { Status }
import ./main { play }
import ./people { invited }
import ./team { Team, gather, look, narrowing, position, reopening, set_limits, setting }

with scenarios

fn refusal_of(team: Team, id: Str, low: ranges.Value, high: ranges.Value) -> Text {
  team.lead.send(narrowing(team.lead, id, low, high)) catch refusal { return refusal.message }
  "It was agreed."
}

test "the lead narrows in steps until one value remains" {
  play(() => {
    team = gather()
    id = team.add_with_limits("Axle")
    expect team.status(id) is :ready
    team.narrow(id, 410, 430)
    team.narrow(id, 410, 420)
    expect team.status(id) is :narrowing
    team.narrow(id, 415.5, 415.5)
    expect team.status(id) is :settled
    expect look(team.sam, id).agreement
      == Agreement { range: Range { low: 415.5, high: 415.5 }, step: 3 }
    expect refusal_of(team, id, 416, 416) == "This is already settled at 415.5 mm."
  })
}

test "a range that's a thousandth outside someone's limits is refused, and names them" {
  play(() => {
    team = gather()
    id = team.add_with_limits("Axle")
    expect refusal_of(team, id, 409.999, 420)
      .ends_with("Bea (Brakes) now accepts only 410 to 500 mm.")
    expect refusal_of(team, id, 420, 430.001)
      .ends_with("Tom (Stowage) now accepts only 380 to 430 mm.")
    expect look(team.lead, id).agreement is none
  })
}

test "a step can't widen, shift or repeat the agreed range" {
  play(() => {
    team = gather()
    id = team.add_with_limits("Axle")
    team.narrow(id, 415, 425)
    for (low, high) in [(410, 430), (414, 416), (424, 426), (415, 425)] {
      expect refusal_of(team, id, ranges.Value(low), ranges.Value(high))
        == "A step has to be narrower than the agreed 415 to 425 mm, and inside it."
    }
  })
}

test "nothing is agreed until each discipline has been heard" {
  play(() => {
    team = gather()
    id = team.add("Axle")
    set_limits(team.sam, id, 400, 450)
    set_limits(team.tom, id, 400, 450)
    expect team.status(id) is :waiting
    expect refusal_of(team, id, 420, 420)
      == "Brakes has to state limits before a range can be agreed."
    set_limits(team.tom, id, 300, 350)
    expect team.status(id) is :conflict
  })
}

test "nobody but a lead can narrow" {
  play(() => {
    team = gather()
    step = narrowing(team.lead, team.add_with_limits("Axle"), 420, 420)
    for other in [copy team.sam, invited("Oli").0] {
      expect other.send(step) fails e and e.message.starts_with("Only a lead engineer")
    }

    expect anonymous().send(step) fails e and e.kind is :signed_out
  })
}

test "a step is checked against the limits at the moment of saving" {
  play(() => {
    team = gather()
    id = team.add_with_limits("Axle")
    (too_low, still_fits) = (narrowing(team.lead, id, 412, 420), narrowing(team.lead, id, 420, 425))
    set_limits(team.bea, id, 415, 500)
    expect team.lead.send(too_low) fails e and e.message.ends_with("only 415 to 500 mm.")
    team.lead.send(still_fits)
  })
}

test "limits reopen a dimension only if they exclude an agreed value" {
  play(() => {
    team = gather()
    id = team.add_with_limits("Axle")
    team.narrow(id, 415, 425)
    set_limits(team.bea, id, 415, 425)
    expect team.status(id) is :narrowing
    (low, high) = each<(ranges.Value, ranges.Value)>((415.001, 500), (400, 424.999), (600, 700))
    set_limits(team.bea, id, low, high)
    expect team.status(id) is :reopened
  })
}

test "a second specialist's first limits reopen a settled dimension too" {
  play(() => {
    team = gather()
    id = team.add_with_limits("Axle")
    team.narrow(id, 420, 420)
    set_limits(invited("Ben", :brakes).0, id, 425, 500)
    expect team.status(id) is :reopened
    expect refusal_of(team, id, 420, 420).contains("Ben (Brakes)")
    team.narrow(id, 425, 430)
    expect team.status(id) is :narrowing
  })
}

test "a dimension stays reopened until a lead who has seen that agrees again" {
  play(() => {
    team = gather()
    id = team.add_with_limits("Axle")
    team.narrow(id, 415, 425)
    unaware = narrowing(team.lead, id, 420, 420)
    set_limits(team.bea, id, 420, 500)
    set_limits(team.bea, id, 410, 500)
    expect team.lead.send(unaware) fails e and e.message.contains("reopened since you saw it")
    expect team.status(id) is :reopened
    team.narrow(id, 415, 425)
    expect team.status(id) is :narrowing
  })
}

test "only a lead reopens by hand, and can then widen the range" {
  play(() => {
    team = gather()
    id = team.add_with_limits("Axle")
    too_soon = Server.agreement.reopen(id, Seen.of(none), "No reason")
    expect team.lead.send(too_soon) fails e and e.message == "There's no agreed range to reopen."
    team.narrow(id, 412, 412)
    expect team.lead.send(too_soon) fails e and e.code == "changed_elsewhere"

    call = reopening(team.lead, id, "I meant 421.")
    expect team.sam.send(call) fails e and e.kind is :forbidden
    team.lead.send(call)
    expect team.status(id) is :reopened
    team.narrow(id, 410, 430)
  })
}

test "if a step races a change of limits, it's either refused or reopened" {
  play(() => {
    team = gather()
    id = team.add_with_limits("Axle")
    racing = [
      team.lead.new_call(narrowing(team.lead, id, 412, 412)),
      team.bea.new_call(setting(team.bea, id, position(415, 500))),
    ]
    simulate(only: [], () => {
      replies = tasks.map_index(2, i => racing[i].send())
      expect replies[1].status() == 200
      expect team.status(id) == if replies[0].status() == 200 { Status.reopened } else { :ready }
    })
  })
}

test "of two leads who narrow at once, one is refused" {
  play(() => {
    team = gather()
    (id, leads) = (team.add_with_limits("Axle"), [copy team.lead, invited("Lou", :lead).0])
    steps = [narrowing(team.lead, id, 412, 428), narrowing(team.lead, id, 415, 425)]
    simulate(only: [], () => {
      replies = tasks.map_index(2, i => leads[i].post_call(steps[i]))
      expect replies.count(reply => reply.status() == 200) == 1
    })
  })
}

test "a step is saved once, even if the server crashes or its disk fails" {
  play(() => {
    team = gather()
    id = team.add_with_limits("Axle")
    (same_call, step) =
      (team.lead.with_header("idempotency-key", "k1"), narrowing(team.lead, id, 415, 425))
    _ = simulate(() => same_call.post_call(step))
    same_call.send(step)
    expect look(team.lead, id).agreement?.step == 1
  })
}
