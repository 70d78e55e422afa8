import server/scenarios
import ./event { Statement }
import ./main { play }
import ./people { invited }
import ./team { gather, position, set_limits }

with scenarios

test "the history has each change to this dimension, in order, and who made it" {
  play(() => {
    team = gather()
    (id, _) = (team.add_with_limits("Axle"), team.add_with_limits("Strut"))
    team.narrow(id, 420, 420)
    set_limits(team.bea, id, 421, 500)
    set_limits(team.bea, id, 421, 500)  // This changes nothing.
    team.tom.send(Server.history.comment(id, "Why?"))

    entries = team.sam.send(Server.history.of(id))
    expect entries.map(it => it.author)
      == ["Lead engineer", "Sam", "Bea", "Tom", "Lead engineer", "Bea", "Tom"]
    expect entries[5].event == :stated(Statement {
      discipline: :brakes,
      position: position(421, 500),
      earlier: position(410, 500).range,
      reopened: position(420, 420).range,
    })

    expect entries[6].event == :commented("Why?")
  })
}

test "an observer can't comment, and nobody can on a dimension that doesn't exist" {
  play(() => {
    team = gather()
    commenting = Server.history.comment(team.add("Axle"), "Hello")
    expect invited("Oli").0.send(commenting) fails e and e.message.starts_with("Observers can read")
    expect team.sam.send(Server.history.comment("1", "Hello")) fails e and e.kind is :not_found
  })
}
