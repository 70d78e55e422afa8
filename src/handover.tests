import calls { Edit, ExportCall }
import tasks
import test_tabs { css }
import server/scenarios
import ./account { signed_in }
import ./history
import ./main { play }
import ./people { id_of, invited }
import ./team { Team, gather, limits_on, set_limits }

with scenarios

fn replacing_bea(team: Team, id: Str) -> ExportCall<()> {
  Server.handover.replace(id, id_of(team.lead, "Bea"), Seen.of(Range { low: 410, high: 500 }))
}

fn bea_leaves(team: Team) {
  if each(true, false) { team.set_disabled("Bea", true) } else { team.set_role("Bea", :stowage) }
}

test "nobody can replace the limits of a specialist who hasn't left" {
  play(() => {
    team = gather()
    (id, (ben, _)) = (team.add_with_limits("Axle"), invited("Ben", :brakes))
    set_limits(ben, id, 0, 900)
    expect ben.send(Server.handover.left_behind(id)).is_empty()
    expect ben.send(replacing_bea(team, id)) fails e and e.message.starts_with("They haven't left")
  })
}

test "a leaver's limits still bind the lead, and only a successor with limits can replace them" {
  play(() => {
    team = gather()
    (id, (ben, _)) = (team.add_with_limits("Axle"), invited("Ben", :brakes))
    bea_leaves(team)
    expect team.narrow(id, 405, 405) fails e and e.message.contains("Bea (Brakes)")
    for other in [copy team.lead, copy team.sam, copy ben] {
      expect other.send(Server.handover.left_behind(id)).map(it => it.may_replace) == [false]
      expect other.send(replacing_bea(team, id)) fails e and e.kind is :forbidden
    }

    set_limits(ben, id, 402, 500)
    ben.send(replacing_bea(team, id))
    team.narrow(id, 405, 405)
  })
}

test "a successor can't replace limits that have changed since they saw them" {
  play(() => {
    team = gather()
    (id, (ben, _)) = (team.add_with_limits("Axle"), invited("Ben", :brakes))
    set_limits(ben, id, 402, 500)
    set_limits(team.bea, id, 420, 500)
    bea_leaves(team)
    expect ben.send(replacing_bea(team, id)) fails e and e.code == "changed_elsewhere"
  })
}

test "if a handover races the leaver's return, she ends up with her limits either way" {
  play(() => {
    team = gather()
    (id, (ben, _)) = (team.add_with_limits("Axle"), invited("Ben", :brakes))
    team.set_disabled("Bea", true)
    set_limits(ben, id, 402, 500)
    racing = [
      ben.new_call(replacing_bea(team, id)),
      team.lead.new_call(Server.people.set_disabled(id_of(team.lead, "Bea"), false)),
    ]
    simulate(only: [], () => {
      replies = tasks.map_index(2, i => racing[i].send())
      came_first = ben.send(Server.history.of(id)).any(it => it.event is :brought_back(_))
      expect replies.map(reply => reply.status()) == [if came_first { 200 } else { 403 }, 200]
      expect limits_on(ben, id).has("Bea 410 to 500 mm")
    })
  })
}

test "a successor replaces a leaver's limits, and the history says so" with test_tabs {
  play(() => {
    team = gather()
    (id, (ben, _)) = (team.add_with_limits("Axle"), invited("Ben", :brakes))
    bea_leaves(team)
    set_limits(ben, id, 402, 500)
    tab = ben.open_tab("/dimensions/{id}")
    expect tab.has_text(css(".reasons"), "Bea has left brakes.")
    tab.click("Replace with mine")
    tab.click("Replace")
    expect limits_on(ben, id) == ["Sam 400 to 450 mm", "Ben 402 to 500 mm", "Tom 380 to 430 mm"]
    expect tab.texts(css(".deed"))[0] == "Ben replaced Bea's limits of 410 to 500 mm with their own"
  })
}

test "the history follows a leaver's change of name" with test_tabs {
  play(() => {
    team = gather()
    (id, (ben, _)) = (team.add_with_limits("Axle"), invited("Ben", :brakes))
    team.set_role("Bea", :observer)
    set_limits(ben, id, 402, 500)
    ben.send(replacing_bea(team, id))
    _ = signed_in("Bea").send(Server.account.rename(Edit.of("Bea", "Beatrix")))
    expect ben.open_tab("/dimensions/{id}").texts(css(".deed"))[0]
      == "Ben replaced Beatrix's limits of 410 to 500 mm with their own"
  })
}
