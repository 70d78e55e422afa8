import server/access_test { Customer }
import server/request_search
import server/scenarios { anonymous }
import server/two_worlds
import ../share/details { Details }
import ./account { address_of, joined, signed_in }
import ./dimensions
import ./gear { times }
import ./main { play }
import ./people { invitation_for, invited }
import ./team { narrowing, position, set_limits, setting }
import ./history
import ./reset

// The whole team works on the same data, so this tests what each role is refused. It finds each
// export by itself.
test "each role is refused what isn't theirs" with scenarios {
  set_time_limit(5m)
  access_test.run(play, set_up_team, [:shared("/*")])
}

// A request that breaks a rule or panics means that a mutation is missing a refusal.
test "no request breaks a rule" (seed: request_search.Seed) with scenarios {
  set_time_limit(5m)
  request_search.run(play, seed, set_up_team)
}

// These play a scene twice, changing only a secret, and fail if any route then sends an outsider
// something different.
test "only a lead can tell what someone's email address is" with scenarios {
  set_time_limit(5m)
  two_worlds.run(play, worlds => {
    (lead, (bo, _)) = (signed_in("lead"), invited("bo", :brakes))
    _ = worlds.secretly_either(
      owner: lead,
      outsiders: [bo, anonymous()],
      () => lead.post_call(Server.people.invite("Ann", "ann@example.com", :observer)),
      () => lead.post_call(Server.people.invite("Ann", "amy@example.com", :observer)),
    )
  })
}

test "someone who hasn't been let in can't tell that there's a dimension" with scenarios {
  set_time_limit(5m)
  two_worlds.run(play, worlds => {
    lead = signed_in("lead")
    outsiders = [joined("mal"), invited("wes", :waiting).0, anonymous()]
    _ = worlds.secretly(owner: lead, outsiders: outsiders, () => {
      lead.post_call(Server.dimensions.add(details_for("Axle"), "mm"))
    })
  }, except: signing_in)
}

// privacy.stet proves this of today's routes, and this test finds any that's added later.
test "someone who hasn't been let in can't tell that the team has worked on a dimension"
    with scenarios {
  set_time_limit(5m)
  two_worlds.run(play, worlds => {
    (lead, (bo, _)) = (signed_in("lead"), invited("bo", :brakes))
    id = lead.send(Server.dimensions.add(details_for("Axle"), "mm"))
    parts = [times(1, id), times(1, lead.send(Server.dimensions.add(details_for("Hub"), "mm")))]
    set_limits(
      bo,
      lead.send(Server.dimensions.add_stack_up(details_for("Wheel"), "mm", parts)),
      1,
      99,
    )
    _ = worlds.secretly(owner: lead, outsiders: [joined("mal"), anonymous()], () => {
      set_limits(bo, id, 1, 9)
      lead.send(narrowing(lead, id, 2, 8))
      bo.post_call(Server.history.comment(id, "Agreed"))
    })
  }, except: signing_in)
}

// The outsiders copy the lead's password from the scene, and the cookie that it gets is random.
const signing_in: List<Text> = ["POST /_calls/account/sign_in"]

fn details_for(name: Str) -> Details {
  Details { name: "{name} diameter", description: "", asked: [:brakes] }
}

// Each role's list has what it may use, so that a route that's added later is refused too.
const for_anyone = "/_calls/account/* /_calls/reset/* /_calls/session /_calls/sign_out"

const reads = "/_calls/dimensions/list /_calls/dimensions/one /_calls/history/of /_calls/history/milestones /_calls/history/names /_calls/handover/left_behind"

const for_observers = "{for_anyone} {reads}"
const setting_limits = "/_calls/limits/* /_calls/handover/replace"
const for_specialists = "{for_observers} {setting_limits} /_calls/history/comment"

// This is called twice, on one server. If the test can't make an export work, it prints a line to
// add here.
fn set_up_team(name: Str) -> Customer {
  (lead, waiting, signed_out) = (signed_in("lead"), joined("new-{name}"), joined("old-{name}"))
  expect signed_out.post("/_calls/sign_out", "").status() == 204
  ((specialist, _), (observer, _)) = (invited(name, :brakes), invited("guest-{name}"))
  (leaver, leaver_id) = invited("left-{name}", :lead)
  lead.send(Server.people.set_disabled(leaver_id, true))

  // One invitation is withdrawn. Another is left open by a password that's too weak, which shows
  // the searches a code that still works.
  mistake = lead.send(Server.people.invite("oops-{name}", address_of("oops-{name}"), :observer))
  lead.send(Server.people.withdraw(mistake))
  (_, code) = invitation_for("late-{name}")
  expect specialist.post_call(Server.reset.set_password(code, "password")).status() == 400

  id = lead.send(Server.dimensions.add(details_for(name), "mm"))
  set_limits(specialist, id, 1, 9)
  lead.send(narrowing(lead, id, 2, 8))
  _ = specialist.send(setting(specialist, id, position(3, 9, "{name} needs more")))
  lead.send(narrowing(lead, id, 3, 7))
  specialist.send(Server.history.comment(id, "{name} agrees"))
  parts = [
    times(1, id),
    times(-2, lead.send(Server.dimensions.add(details_for("{name} hub"), "mm"))),
  ]
  set_limits(
    specialist,
    lead.send(Server.dimensions.add_stack_up(details_for("{name} net"), "mm", parts)),
    1,
    9,
  )
  Customer {
    people: [copy specialist],
    staff: [copy lead],
    staff_only: ["/_calls/people/*"],
    refused: [
      (signed_out, "/_calls/account/me /_calls/dimensions/*"),
      (leaver, "/_calls/* except {for_anyone}"),
      (waiting, "/dimensions.csv /_calls/* except {for_anyone}"),
      (observer, "/_calls/* except {for_observers}"),
      (lead, setting_limits),
      (specialist, "/_calls/* except {for_specialists}"),
    ],
  }
}
