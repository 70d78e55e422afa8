// Mail about reopenings, when the relay, the server or the settings go wrong.
import tasks
import server/scenarios {
  checkpoint, day, mail_relay_address, power_loss, set_disk_fault, set_peer, start, wait,
}
import ./gear { Gear }
import ./history
import ./inbox { by_toms_limits, mailed_gear, mails, recipients, told }
import ./main { play }
import ./team { look, position, set_limits, setting }

with scenarios

test "while the relay is down the save is made at once, and the mail goes once it's back" {
  set_time_limit(5m)
  play(() => {
    Gear { team, leg, .. } = mailed_gear()
    set_peer("smtp", each(:down, :stall, :drop))
    since = checkpoint()
    set_limits(team.tom, leg, 2400, 2599.999)
    expect look(team.sam, leg).status is :reopened and checkpoint().at - since.at < 1_000

    power_loss()
    start([])
    wait(1h)
    set_peer("smtp", :ok)
    back = checkpoint()
    wait(15m)
    expect told(back, "Leg length", leg, by_toms_limits) == "bea lead lee sam"
  })
}

test "mail that the relay refuses isn't given up, however long that lasts" {
  set_time_limit(5m)
  play(() => {
    Gear { team, leg, .. } = mailed_gear()
    set_peer("smtp", each(:down, :status(550)))
    set_limits(team.tom, leg, 2400, 2599.999)
    wait(day * 40)
    set_peer("smtp", :ok)
    back = checkpoint()
    wait(15m)
    expect told(back, "Leg length", leg, by_toms_limits) == "bea lead lee sam"
  })
}

test "late mail tells of each reopening as it was, to those who may still see it" {
  play(() => {
    Gear { team, leg, .. } = mailed_gear()
    set_peer("smtp", :down)
    set_limits(team.tom, leg, 2400, 2599.999)
    team.narrow(leg, 2500, 2550)
    team.reopen(leg)
    team.narrow(leg, 2510, 2510)
    team.set_role("Bea", :waiting)
    team.set_disabled("Lee", true)
    team.set_role("Olga", :lead)
    back = checkpoint()
    set_peer("smtp", :ok)
    wait(15m)
    (first, second) = (
      mails(back).filter(it => it.contains("2500 to 2600 mm") and it.contains("limits from Tom")),
      mails(back).filter(it => it.contains("2500 to 2550 mm") and it.contains("by Ingrid: The")),
    )
    expect (recipients(first), recipients(second)) == ("lead sam", "sam tom")
    expect mails(back).size == 4
  })
}

test "late mail gives the range under its old name, and then the newest" {
  play(() => {
    Gear { team, tire, .. } = mailed_gear()
    set_peer("smtp", :down)
    team.reopen(tire)
    if each(false, true) { team.rename(tire, "Wheel size") }
    team.rename(tire, "Tire radius")
    back = checkpoint()
    set_peer("smtp", :ok)
    wait(15m)
    expect told(back, "Tire radius", tire, [
      "Tire diameter was agreed at 1150 to 1200 mm.",
      "It's now called Tire radius.",
      "Reopened by Ingrid: The loads have changed",
    ]) == "bea lee sam tom"
  })
}

test "a reopening that isn't saved isn't mailed" {
  play(() => {
    Gear { team, leg, .. } = mailed_gear()
    since = checkpoint()
    set_disk_fault(:full)
    expect set_limits(team.tom, leg, 2400, 2599.999) fails _
    set_disk_fault(:ok)
    wait(15m)
    expect look(team.sam, leg).status is :narrowing and mails(since).is_empty()
  })
}

test "whatever fails, everyone is mailed just if the reopening was saved" {
  set_time_limit(5m)
  play(() => {
    Gear { team, leg, .. } = mailed_gear()
    call = team.tom.new_call(setting(team.tom, leg, position(2400, 2599.999)))
    since = checkpoint()
    simulate(() => {
      _ = call.send()
      wait(1s)
    })

    wait(15m)
    everyone = Set.of(recipients(mails(since)).words().list()).keys().join(" ")
    expect everyone == if look(team.sam, leg).status is :reopened { "bea lead lee sam" } else { "" }
  })
}

test "if several people reopen it at once, only the first is mailed about" {
  set_time_limit(5m)
  play(() => {
    Gear { team, leg, .. } = mailed_gear()
    racing =
      [copy team.tom, copy team.bea].map(it => it.new_call(setting(it, leg, position(2400, 2550))))
    since = checkpoint()
    simulate(only: [], () => {
      expect tasks.map_index(2, i => racing[i].send()).all(it => it.status() == 200)
    })

    cause = team.sam.send(Server.history.milestones(leg)).cause else ""
    expect mails(since).all(it => it.contains(cause))
    expect recipients(mails(since))
      == if cause.ends_with("Tom") { "bea lead lee sam" } else { "lead lee sam tom" }
  })
}

// ## Settings

test "with no relay set nothing is mailed, then or later, but mail that was waiting is kept" {
  play(() => {
    Gear { team, leg, tire, .. } = mailed_gear()
    set_peer("smtp", :down)
    set_limits(team.tom, leg, 2400, 2599.999)
    wait(1s)
    start(["SMTP="])
    set_peer("smtp", :ok)
    since = checkpoint()
    team.reopen(tire)
    wait(1h)
    expect look(team.sam, tire).status is :reopened and mails(since).is_empty()

    start(["SMTP={mail_relay_address("smtp")}"])
    wait(15m)
    expect told(since, "Leg length", leg, by_toms_limits) == "bea lead lee sam"
    expect mails(since).size == 4
  })
}

test "if a setting is wrong, the mail waits until it's mended" {
  play(() => {
    Gear { team, leg, .. } = mailed_gear()
    start(["MAIL_FROM=nobody"])
    since = checkpoint()
    set_limits(team.tom, leg, 2400, 2599.999)
    wait(1h)
    expect mails(since).is_empty()
    start(["MAIL_FROM=app@example.com"])
    expect told(since, "Leg length", leg, by_toms_limits) == "bea lead lee sam"
  })
}
