import tasks
import server/scenarios { anonymous, kill, start }
import ./account { joined }
import ./main { play }
import ./people { invited }
import ./team { gather, limits_on, look, narrowing, position, set_limits, setting, withdrawing }

with scenarios

test "each specialist's limits are saved under their own name, and outlast a restart" {
  play(() => {
    team = gather()
    id = team.add_with_limits("Axle")
    set_limits(team.bea, id, 415.25, 500)
    kill()
    start([])
    expect limits_on(team.lead, id)
      == ["Sam 400 to 450 mm", "Bea 415.25 to 500 mm", "Tom 380 to 430 mm"]
    expect look(team.tom, id).limits.map(it => it.is_mine) == [false, false, true]
  })
}

test "nobody but a specialist can state limits" {
  play(() => {
    team = gather()
    stating = setting(team.sam, team.add("Axle"), position(1, 2))
    for other in [copy team.lead, invited("Oli").0] {
      expect other.send(stating) fails e and e.message.starts_with("Only a specialist")
    }

    expect joined("mal").send(stating) fails e and e.kind is :forbidden
    expect anonymous().send(stating) fails e and e.kind is :signed_out
  })
}

test "limits that are upside down or have no reason are refused, even without the page" {
  play(() => {
    team = gather()
    id = team.add("Axle")
    good = team.sam.new_call(setting(team.sam, id, position(111, 222, "Because")))
    for (part, mistake) in [
      ("111", "333"), ("Because", " "), ("222", "2000000000"), ("222.000", "222.0001"),
    ] {
      body = good.body.replace("\"{part}", "\"{mistake}").replace(":{part}", ":{mistake}")
      expect team.sam.post(good.path, body).status() == 400
    }

    expect limits_on(team.sam, id).is_empty()
  })
}

test "a screen that's out of date can't overwrite or withdraw newer limits" {
  play(() => {
    team = gather()
    id = team.add_with_limits("Axle")
    late_change = setting(team.sam, id, position(1, 2))
    late_withdrawal = withdrawing(team.sam, id)
    set_limits(team.sam, id, 405, 445)
    expect team.sam.send(late_change) fails e and e.code == "changed_elsewhere"
    expect team.sam.send(late_withdrawal) fails e and e.code == "changed_elsewhere"
    expect limits_on(team.sam, id)[0] == "Sam 405 to 445 mm"
  })
}

test "withdrawing limits leaves the others', and that discipline unheard" {
  play(() => {
    team = gather()
    id = team.add_with_limits("Axle")
    withdrawal = withdrawing(team.sam, id)
    expect team.lead.send(withdrawal) fails e and e.kind is :forbidden
    expect team.bea.send(withdrawal) fails e and e.code == "changed_elsewhere"
    team.sam.send(withdrawal)
    expect limits_on(team.sam, id) == ["Bea 410 to 500 mm", "Tom 380 to 430 mm"]
    expect look(team.sam, id).unheard == [:structures]
  })
}

test "a specialist who moves keeps their limits in the old discipline until they change them" {
  play(() => {
    team = gather()
    id = team.add_with_limits("Axle")
    team.set_role("Bea", :stowage)
    expect look(team.lead, id).unheard.is_empty()
    team.narrow(id, 415, 425)

    set_limits(team.bea, id, 411, 500)
    expect look(team.lead, id).limits.map(it => it.discipline) == [:structures, :stowage, :stowage]
    expect look(team.lead, id).status is :narrowing
    expect team.narrow(id, 420, 420) fails e and e.message.starts_with("Brakes has to state")
  })
}

test "a specialist who becomes a lead is bound by their limits, and can't change them" {
  play(() => {
    team = gather()
    id = team.add_with_limits("Axle")
    team.set_role("Bea", :lead)
    withdrawal = withdrawing(team.bea, id)
    expect team.bea.send(withdrawal) fails e and e.kind is :forbidden
    expect set_limits(team.bea, id, 400, 500) fails e and e.kind is :forbidden
    expect team.bea.send(narrowing(team.bea, id, 405, 405)) fails e
      and e.message.contains("Bea (Brakes)")
  })
}

test "three specialists who save at once all keep their limits" {
  play(() => {
    team = gather()
    id = team.add("Axle")
    specialists = team.specialists()
    simulate(only: [], () => {
      _ = tasks.map_index(3, i => set_limits(specialists[i], id, 1, 2))
      expect limits_on(team.lead, id).size == 3
    })
  })
}
