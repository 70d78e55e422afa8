// Adding and archiving stack-ups, and their spans and statuses.
import server/scenarios
import ./dimensions
import ./gear { Gear, adding_up, new_gear, span_on, times }
import ./main { play }
import ./team { look, set_limits, withdraw_limits }

with scenarios

test "a stack-up's span and status follow its parts" {
  play(() => {
    Gear { team, leg, tire, stowed } = new_gear()
    expect look(team.sam, stowed).status is :ready and span_on(team, stowed) == "2975 to 3290 mm"
    team.narrow(leg, 2500, 2600)
    expect look(team.sam, stowed).status is :narrowing
      and span_on(team, stowed) == "3075 to 3240 mm"
    team.narrow(tire, 1150.001, 1150.001)
    expect look(team.sam, stowed).status is :narrowing
    team.narrow(leg, 2600, 2600)
    expect look(team.sam, stowed).status is :settled and span_on(team, stowed) == "3175.0005 mm"

    // Waiting comes before Settled, and Reopened before that.
    withdraw_limits(team.tom, stowed)
    expect team.statuses([leg, tire, stowed]) == [:settled, :settled, :waiting]
    set_limits(team.sam, leg, 2400, 2500)
    expect look(team.sam, stowed).status is :reopened
    expect span_on(team, stowed) == "2975.0005 to 3075.0005 mm"
  })
}

test "there's no span while a part has no limits, or has limits that conflict" {
  play(() => {
    Gear { team, leg, tire, stowed } = new_gear()
    track = team.lead.send(adding_up("Track", [times(1, tire), times(2, team.add("Axle"))]))
    set_limits(team.tom, track, 0, 1)
    set_limits(team.sam, leg, 2700, 2800)
    expect team.statuses([stowed, track]) == [:waiting, :waiting]
    expect span_on(team, stowed) == "none" and span_on(team, track) == "none"
  })
}

test "it's in conflict if its limits are, or if the span is wholly outside someone's" {
  play(() => {
    Gear { team, stowed, .. } = new_gear()
    set_limits(team.tom, stowed, 3290, 3300)
    expect look(team.sam, stowed).status is :ready
    if each(true, false) {
      set_limits(team.tom, stowed, 3290.001, 3300)
    } else {
      set_limits(team.sam, stowed, 3000, 3100)
    }

    expect look(team.sam, stowed).status is :conflict
  })
}

test "a stack-up needs a lead, a free name, and two to six different plain parts" {
  play(() => {
    Gear { team, leg, tire, stowed } = new_gear()
    seven = List.filled_by(7, i => times(1, team.add("Shim {i}")))
    archived = team.add("Old")
    team.set_archived(archived, true)
    before = team.lead.send(Server.dimensions.list())
    pair = [times(1, leg), times(1, tire)]
    for (call, reason) in [
      (adding_up("Sum", [times(1, leg)]), "A stack-up has two to six parts."),
      (adding_up("Sum", seven), "A stack-up has two to six parts."),
      (adding_up("Sum", [times(1, leg), times(2, leg)]), "Leg length can only be a part once."),
      (
        adding_up("Sum", [times(1, leg), times(1, stowed)]),
        "Stowed length is a stack-up, so it can't be a part.",
      ),
      (
        adding_up("Sum", [times(1, leg), times(1, archived)]),
        "Old is archived, so it can't be a part.",
      ),
      (adding_up("Sum", [times(1, leg), times(1, "made-up")]), "There's no such dimension."),
      (adding_up("leg  LENGTH", pair), "There's already a dimension called Leg length."),
    ] {
      expect team.lead.send(call) fails e and e.message == reason
    }

    expect team.tom.send(adding_up("Sum", pair)) fails e and e.kind is :forbidden
    expect team.lead.send(Server.dimensions.list()) == before
  })
}

test "a factor is within a hundred, isn't zero, and has up to three decimals" {
  play(() => {
    Gear { team, leg, tire, .. } = new_gear()
    (factor, status) =
      each(("0", 400), ("100.001", 400), ("0.0005", 400), ("-100", 200), ("0.001", 200))
    body = `{"details": {"name": "Sum", "description": "", "asked": ["stowage"]}, "unit": "mm", "parts": [{"id": "LEG", "factor": "1"}, {"id": "TIRE", "factor": "FACTOR"}]}`
      .replace("FACTOR", factor)
      .replace("LEG", leg)
      .replace("TIRE", tire)
    expect team.lead.post("/_calls/dimensions/add_stack_up", body).status() == status
    expect team.lead.send(Server.dimensions.list()).size == if status == 200 { 4 } else { 3 }
  })
}

test "nobody narrows or reopens a stack-up itself" {
  play(() => {
    Gear { team, stowed, .. } = new_gear()
    before = look(team.lead, stowed)
    expect team.narrow(stowed, 3100, 3200) fails e and e.message.contains("follows from its parts")
    expect team.reopen(stowed) fails e and e.message.contains("follows from its parts")
    expect look(team.lead, stowed) == before
  })
}

test "a part is archived after its stack-ups, and restored before them" {
  play(() => {
    Gear { team, leg, tire, stowed } = new_gear()
    expect team.set_archived(leg, true) fails e
      and e.message == "This is a part of Stowed length, so archive that first."
    team.set_archived(stowed, true)
    team.set_archived(tire, true)
    expect team.set_archived(stowed, false) fails e
      and e.message == "Its part Tire diameter is archived, so restore that first."
    team.set_archived(tire, false)
    team.set_archived(stowed, false)
  })
}
