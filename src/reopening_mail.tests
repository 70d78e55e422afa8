import test_tabs { css }
import server/scenarios { checkpoint, wait }
import ../share/roles { Role }
import ./gear { Gear, agreed_gear }
import ./history
import ./inbox { by_toms_limits, mailed_gear, mails, recipients, told }
import ./main { play }
import ./people { invitation_for, invited }
import ./screens { figures }
import ./team { look, replace_limits, set_limits, withdraw_limits }

with scenarios, test_tabs

test "limits that reopen a dimension are mailed to the leads and the other specialists" {
  play(() => {
    Gear { team, leg, .. } = mailed_gear()
    since = checkpoint()
    set_limits(team.tom, leg, 2500, 2600)
    expect mails(since).is_empty()

    set_limits(team.tom, leg, 2400, 2599.999)
    expect told(since, "Leg length", leg, by_toms_limits) == "bea lead lee sam"
    expect mails(since).size == 4
    expect team.sam.open_tab("/dimensions/{leg}").texts(css(".verdict strong"))
      == [by_toms_limits[1]]
  })
}

test "a dimension that's already reopened sends nothing, until it's agreed and reopened again" {
  play(() => {
    Gear { team, leg, .. } = mailed_gear()
    set_limits(team.tom, leg, 2400, 2599.999)
    wait(5s)
    since = checkpoint()
    set_limits(team.tom, leg, 2400, 2550)
    team.tom.send(Server.history.comment(leg, "The bay is shorter."))
    team.narrow(leg, 2500, 2550)
    expect mails(since).is_empty()

    set_limits(team.tom, leg, 2400, 2540)
    expect told(since, "Leg length", leg, [
      "Leg length was agreed at 2500 to 2550 mm.",
      "Reopened by new limits from Tom",
      "Their new limits are 2400 to 2540 mm.",
    ]) == "bea lead lee sam"
    team.rename(leg, "Strut length")
    expect mails(since).size == 4
  })
}

test "a reopening by hand gives its reason, to those who still have limits" {
  play(() => {
    Gear { team, leg, .. } = mailed_gear()
    since = checkpoint()
    withdraw_limits(team.bea, leg)
    team.reopen(leg)
    expect told(since, "Leg length", leg, [
      "Leg length was agreed at 2500 to 2600 mm.",
      "Reopened by Ingrid: The loads have changed",
    ]) == "lee sam tom"
    expect mails(since).size == 3
  })
}

test "a renaming is mailed with both names, and not for its stack-up" {
  play(() => {
    Gear { team, tire, .. } = mailed_gear()
    since = checkpoint()
    team.rename(tire, "Tire radius")
    expect told(since, "Tire radius", tire, [
      "Tire diameter was agreed at 1150 to 1200 mm.",
      "It's now called Tire radius.",
      "Reopened when Ingrid reworded it",
    ]) == "bea lee sam tom"
    expect mails(since).size == 4
  })
}

test "a rewording that keeps the name gives just that" {
  play(() => {
    Gear { team, tire, .. } = mailed_gear()
    since = checkpoint()
    team.describe(tire, "When it's inflated.")
    expect told(since, "Tire diameter", tire, [
      "Tire diameter was agreed at 1150 to 1200 mm.",
      "Reopened when Ingrid reworded it",
    ]) == "bea lee sam tom"
  })
}

test "a range is given under the last name that it had, even if that only changed in case" {
  play(() => {
    Gear { team, tire, .. } = mailed_gear()
    team.rename(tire, "TIRE diameter\u{202e}")
    since = checkpoint()
    team.rename(tire, "Tire radius")
    expect mails(since).size == 4
    expect mails(since).all(it => it.body.starts_with("TIRE diameter was agreed at"))
  })
}

test "limits on a stack-up send a mail for each of its parts" {
  play(() => {
    Gear { team, leg, tire, stowed } = mailed_gear()
    since = checkpoint()
    set_limits(team.tom, stowed, 3000, 3199.999)
    cause = "Reopened by Tom, through limits on Stowed length"
    expect told(since, "Leg length", leg, ["Leg length was agreed at 2500 to 2600 mm.", cause])
      == "bea lead lee sam"
    expect told(since, "Tire diameter", tire, [
      "Tire diameter was agreed at 1150 to 1200 mm.",
      cause,
    ]) == "bea lead lee sam"
    expect mails(since).size == 8
  })
}

test "restoring a stack-up mails the parts that it reopens" {
  play(() => {
    Gear { team, leg, tire, stowed } = mailed_gear()
    team.set_archived(stowed, true)
    team.reopen(leg)
    team.narrow(leg, 2650, 2650)
    wait(5s)
    since = checkpoint()
    team.set_archived(stowed, false)
    cause = "Reopened by Ingrid, through limits on Stowed length"
    expect told(since, "Leg length", leg, ["Leg length was agreed at 2650 mm.", cause])
      == "bea lee sam tom"
    expect told(since, "Tire diameter", tire, [
      "Tire diameter was agreed at 1150 to 1200 mm.",
      cause,
    ]) == "bea lee sam tom"
    expect mails(since).size == 8
  })
}

test "limits that come back are mailed, to their holder too" {
  play(() => {
    team = mailed_gear().team
    id = team.add_in_conflict()
    ben = invited("Ben", :brakes).0
    set_limits(ben, id, 100, 200)
    way = each("enabling", "a role", "restoring")
    if way == "a role" { team.set_role("Bea", :observer) } else { team.set_disabled("Bea", true) }
    replace_limits(ben, id, "Bea")
    team.narrow(id, 150, 150)
    since = checkpoint()
    team.set_archived(id, way == "restoring")
    if way == "a role" { team.set_role("Bea", :brakes) } else { team.set_disabled("Bea", false) }
    team.set_archived(id, false)
    deed = if way == "restoring" { "restored it, which brought back" } else { "brought back" }
    expect told(since, "Axle diameter", id, [
      "Axle diameter was agreed at 150 mm.",
      "Reopened when Ingrid {deed} Bea's limits of 120 to 135 mm",
    ]) == "bea ben lee sam tom"
  })
}

// ## Who is told

test "someone whose limits stay in force gets one mail, unless they can't see the design" {
  play(() => {
    Gear { team, leg, .. } = mailed_gear()
    role = each<Role>(:lead, :observer, :structures, :waiting)
    is_disabled = each(false, true)
    team.set_role("Bea", role)
    team.set_disabled("Bea", is_disabled)
    since = checkpoint()
    team.reopen(leg)
    expect recipients(mails(since))
      == if is_disabled or role is :waiting { "lee sam tom" } else { "bea lee sam tom" }
  })
}

test "no mail goes for limits that are set aside, or to a lead who is only invited" {
  play(() => {
    Gear { team, leg, .. } = mailed_gear()
    ben = invited("Ben", :brakes).0
    _ = (invited("Sue", :structures), invitation_for("Liv", given: :lead))
    set_limits(ben, leg, 2400, 2650)
    team.set_role("Bea", :observer)
    replace_limits(ben, leg, "Bea")
    since = checkpoint()
    team.reopen(leg)
    expect recipients(mails(since)) == "ben lee sam tom"
  })
}

test "someone whose limits are only on a stack-up isn't mailed about its part" {
  play(() => {
    Gear { team, leg, stowed, .. } = agreed_gear()
    set_limits(invited("Tia", :stowage).0, stowed, 3000, 3200)
    since = checkpoint()
    team.reopen(leg)
    expect recipients(mails(since)) == "bea sam tom"
    expect figures(team.lead.open_tab("/dimensions/{leg}"))[4..] == ["Room left", "175 mm"]
  })
}

test "someone who was disabled isn't mailed once they're back" {
  play(() => {
    Gear { team, leg, .. } = mailed_gear()
    team.set_disabled("Bea", true)
    scenarios.set_peer("smtp", each(:ok, :down))
    team.reopen(leg)
    wait(each(5s, 1h))
    team.set_disabled("Bea", false)
    since = checkpoint()
    scenarios.set_peer("smtp", :ok)
    wait(1h)
    expect not recipients(mails(since)).contains("bea")
  })
}

test "a mail is sent whatever characters a name or a reason has" {
  play(() => {
    Gear { team, leg, .. } = mailed_gear()
    (name, subject) = each<(Text, Text)>(
      ("Leg\r\nBcc: mal@example.com", "Leg  Bcc: mal@example.com"),
      ("\u{0}Leg\t\u{7f}\u{202e}length", " Leg  length"),
      ("🛞".repeat(80), "🛞".repeat(80)),
      ("=?utf-8?q?Leg?=", "=?utf-8?q?Leg?="),
    )
    team.rename(leg, name)
    team.set_all_limits(leg, 2400, 2650)
    team.set_archived(look(team.lead, leg).stack_ups[0].id, true)
    team.narrow(leg, 2500, 2600)
    wait(5s)
    since = checkpoint()
    team.reopen(leg, reason: "One\u{0}\rtwo\n.\r\n{"é".repeat(480)}")
    expect recipients(mails(since)) == "bea lee sam tom"
    expect mails(since).all(it => {
      it.header("subject") == "Reopened: {subject}" and it.body.contains("/dimensions/{leg}")
    })
  })
}
