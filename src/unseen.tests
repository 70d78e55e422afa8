// A rewording or a reopening reaches a screen on which someone has already typed.
import test_tabs { BrowserTab, css }
import server/scenarios { TestClient, kill, start, wait }
import ../share/status { Status }
import ./account { sign_in_by_form, signed_in }
import ./gear { Gear, new_gear }
import ./main { play }
import ./people { invited }
import ./screens { in_fields, reopen_by_form, type_range }
import ./team { Team, gather, limits_on, look, set_limits }

with scenarios, test_tabs

// They change their password in another browser, and `tab` asks them to sign in.
fn end_session(tab: BrowserTab, name: Str) {
  _ = signed_in(name).send(Server.account.change_password("a-password", "another-password"))
  expect scenarios.becomes_true(2m, () => tab.is_visible("Your session has ended."))
}

// A screen takes a few seconds to catch up after this.
fn outage() {
  kill()
  wait(12s)
  start([])
}

fn type_limits(tab: BrowserTab) {
  type_range(tab, "140", "160")
  tab.type("Reason", "It has to fit.")
}

test "a rewording that comes with a sign-in or a comment stops the next save, once" {
  play(() => {
    team = gather()
    id = team.add("Axle diameter")
    tab = team.tom.open_tab("/dimensions/{id}")
    type_limits(tab)
    is_renamed = each(true, false)
    if each("signing in", "commenting") == "signing in" {
      end_session(tab, "Tom")
      if is_renamed { team.rename(id, "Axle radius") }
      sign_in_by_form(tab, "Tom", "another-password")
    } else {
      tab.type("Your comment", "Is this the outside?")
      outage()
      if is_renamed { team.rename(id, "Axle radius") }
      expect tab.texts(css("h1")) == ["Axle diameter"]
      tab.click("Comment")
    }

    wait(1s)
    if is_renamed {
      expect tab.texts(css("h1")) == ["Axle radius"]
      tab.click("Save limits")
      expect limits_on(team.lead, id).is_empty() and in_fields(tab) == ("140", "160")
      expect tab.has_text(css(".panel"), "This dimension has been reworded since you saw it.")
      wait(1s)
    }

    tab.click("Save limits")
    expect limits_on(team.lead, id) == ["Tom 140 to 160 mm"]
  })
}

test "a reload puts figures back, unless they were typed before a rewording" {
  play(() => {
    team = gather()
    id = team.add("Axle diameter")
    tab = team.tom.open_tab("/dimensions/{id}")
    type_limits(tab)
    is_renamed = each(true, false)
    if is_renamed { team.rename(id, "Axle radius") }
    wait(5s)
    tab.reload()
    tab.click("Save limits")
    expect limits_on(team.lead, id).is_empty() == is_renamed
  })
}

test "after a reload, figures from before a rewording are quoted beside a blank form" {
  play(() => {
    team = gather()
    id = team.add("Axle diameter")
    tab = team.tom.open_tab("/dimensions/{id}")
    type_limits(tab)
    team.rename(id, "Axle radius")
    wait(5s)
    tab.reload()
    expect in_fields(tab) == ("", "") and tab.value("Reason") == ""
    expect tab.screen().contains("You had typed: “140 160 It has to fit.”")
  })
}

test "a reopening that comes with a sign-in stops the next step, once" {
  play(() => {
    team = gather()
    id = team.add_agreed_track()
    tab = invited("Lee", :lead).0.open_tab("/dimensions/{id}")
    tab.click("Midpoint")
    end_session(tab, "Lee")
    team.reopen(id, reason: "New loads")
    sign_in_by_form(tab, "Lee", "another-password")
    wait(1s)
    tab.click("Settle at 150 mm")
    expect look(team.lead, id).status is :reopened
    expect tab.has_text(css(".panel"), "has changed or been reopened since you saw it.")
    wait(1s)
    tab.click("Settle at 150 mm")
    expect look(team.lead, id).status is :settled
  })
}

test "a double click counts as one press" {
  play(() => {
    team = gather()
    id = team.add("Axle diameter")
    tab = team.tom.open_tab("/dimensions/{id}")
    type_limits(tab)
    team.rename(id, "Axle radius")
    wait(5s)
    tab.double_click("Save limits")
    expect limits_on(team.lead, id).is_empty()
  })
}

test "figures that were typed after a rewording are put back by a reload" {
  play(() => {
    team = gather()
    id = team.add("Axle diameter")
    tab = team.tom.open_tab("/dimensions/{id}")
    team.rename(id, "Axle radius")
    wait(5s)
    type_limits(tab)
    tab.reload()
    tab.click("Save limits")
    expect limits_on(team.lead, id) == ["Tom 140 to 160 mm"]
  })
}

test "a lead's own changes stop nothing, except a step that was chosen before their reopening" {
  play(() => {
    team = gather()
    id = team.add_accepting("Track", 100, 200)
    tab = team.lead.open_tab("/dimensions/{id}")
    is_chosen = each(true, false)
    tab.click("Middle half")
    tab.click("Agree 125 to 175 mm")
    expect tab.is_focused(css(".panel"))
    if is_chosen { tab.click("Midpoint") }
    reopen_by_form(tab)
    if not is_chosen { tab.click("Midpoint") }
    tab.click("Settle at 150 mm")
    if is_chosen {
      expect look(team.lead, id).status is :reopened
      wait(1s)
      tab.click("Settle at 150 mm")
    }

    expect look(team.lead, id).status is :settled
    reopen_by_form(tab)
    expect look(team.lead, id).status is :reopened
  })
}

test "a form that a reopening has brought isn't stopped by it" {
  play(() => {
    team = gather()
    id = team.add_accepting("Track", 100, 200)
    team.narrow(id, 150, 150)
    tab = invited("Lee", :lead).0.open_tab("/dimensions/{id}")
    team.reopen(id)
    wait(5s)
    tab.click("As before")
    tab.click("Settle at 150 mm")
    expect look(team.lead, id).status is :settled
  })
}

test "a form that comes back after a conflict is blank, and isn't stopped" {
  play(() => {
    team = gather()
    id = team.add_agreed_track()
    tab = team.lead.open_tab("/dimensions/{id}")
    tab.click("Midpoint")
    set_limits(team.bea, id, 300, 400)
    wait(5s)
    expect tab.texts(css(".panel p"))
      == ["There's nothing to narrow to until the specialists close the gap."]
    set_limits(team.bea, id, 100, 200)
    wait(5s)
    expect in_fields(tab) == ("", "")
    tab.click("Midpoint")
    tab.click("Settle at 150 mm")
    expect team.status(id) is :settled
  })
}

test "reopening by hand is stopped once if another range comes with a sign-in" {
  play(() => {
    team = gather()
    id = team.add_accepting("Track", 100, 200)
    team.narrow(id, 150, 150)
    tab = invited("Lee", :lead).0.open_tab("/dimensions/{id}")
    tab.click("Reopen by hand…")
    tab.type("Reason", "150 is too wide")
    end_session(tab, "Lee")
    team.reopen(id)
    team.narrow(id, 120, 130)
    sign_in_by_form(tab, "Lee", "another-password")
    for status in [Status.narrowing, Status.reopened] {
      wait(1s)
      tab.click("Reopen")
      expect look(team.lead, id).status == status
    }
  })
}

// ## However it reaches the screen

type Way =
  | live
  | with_the_refusal
  | back_online
  | shown_again
  | signing_in
  | commenting
  | reloading
  | going_back
  | by_a_link
  | in_a_new_tab

fn Way.leaves_the_screen(self) -> Bool {
  self is :reloading | :going_back | :by_a_link | :in_a_new_tab
}

// Makes `change` while this person has `tab` open, and returns the tab that they go on in.
fn reach(
  way: Way,
  person: TestClient,
  name: Str,
  take tab: BrowserTab,
  change: fn(),
) -> BrowserTab {
  (path, history) = (tab.address(), tab.texts(css(".deed")))
  match way {
    :live | :reloading => {}
    :with_the_refusal | :commenting => outage()
    :back_online => tab.set_network(:offline)
    :shown_again => tab.hide()
    :signing_in => end_session(tab, name)
    :going_back | :by_a_link => tab.click("All dimensions")
    :in_a_new_tab => tab.close()
  }

  change()
  if way is :with_the_refusal | :commenting {
    expect tab.texts(css(".deed")) == history
  } else {
    wait(2s)
  }

  match way {
    :live => {}
    :with_the_refusal => return tab
    :back_online => tab.set_network(:ok)
    :shown_again => tab.show()
    :signing_in => sign_in_by_form(tab, name, "another-password")
    :commenting => {
      tab.type("Your comment", "Is this the outside?")
      tab.click("Comment")
    }
    :reloading => tab.reload()
    :going_back => tab.back()
    :by_a_link => tab.click(css(".row-link[href='{path}']"))
    :in_a_new_tab => tab = person.open_tab(path)
  }

  wait(2s)
  tab
}

// Presses the form's button once, or twice if `is_changed`, and expects only that press to save.
fn check_presses(tab: BrowserTab, way: Way, is_changed: Bool, is_saved: fn() -> Bool) {
  button = css(".panel .row > .primary, .panel form > .primary")
  if is_changed {
    tab.click(button)
    expect not is_saved()
    if way.leaves_the_screen() and in_fields(tab) == ("", "") { return }
    expect tab.has_text(css(".panel .form-error"), "since you")
    wait(1s)
  }

  tab.click(button)
  expect is_saved()
}

type Rewording = nothing | name | description | there_and_back | of_a_part

fn reword(gear: Gear, how: Rewording) {
  match how {
    :nothing => {}
    :name => gear.team.rename(gear.stowed, "Stowed width")
    :description => gear.team.describe(gear.stowed, "With the doors.")
    :there_and_back => {
      for name in ["Stowed width", "Stowed length"] { gear.team.rename(gear.stowed, name) }
    }
    :of_a_part => gear.team.rename(gear.tire, "Tire radius")
  }
}

test "limits are stopped once by any rewording since they were typed, and never without one" {
  set_time_limit(5m)
  play(() => {
    gear = new_gear()
    (way, how) = (each(Way.all), each(Rewording.all))
    opened = gear.team.sam.open_tab("/dimensions/{gear.stowed}")
    type_limits(opened)
    tab = reach(way, gear.team.sam, "Sam", opened, () => reword(gear, how))
    check_presses(tab, way, how is not :nothing, () => {
      limits_on(gear.team.lead, gear.stowed).has("Sam 140 to 160 mm")
    })
  })
}

type Upset = nothing | by_hand | by_limits | agreed_again | reworded | reworded_before_any_step

fn upset(team: Team, id: Str, how: Upset) {
  match how {
    :nothing => {}
    :by_hand => team.reopen(id)
    :by_limits => set_limits(team.bea, id, 130, 200)
    :agreed_again => {
      team.reopen(id)
      team.narrow(id, 120, 180)
    }
    :reworded | :reworded_before_any_step => {
      team.rename(id, "Half track")
      team.set_all_limits(id, 100, 200)
    }
  }
}

test "a step is stopped once by any reopening or rewording since it was chosen, and never without" {
  set_time_limit(5m)
  play(() => {
    team = gather()
    (id, lee) = (team.add_accepting("Track", 100, 200), invited("Lee", :lead).0)
    (way, how) = (each(Way.all), each(Upset.all))
    if how is not :reworded_before_any_step { team.narrow(id, 120, 180) }
    opened = lee.open_tab("/dimensions/{id}")
    type_range(opened, "150", "150")
    tab = reach(way, lee, "Lee", opened, () => upset(team, id, how))

    // A new page only quotes a step that was typed, whether or not anything has changed.
    if way is :reloading | :in_a_new_tab and in_fields(tab) == ("", "") { return }
    check_presses(tab, way, how is not :nothing, () => look(team.lead, id).status is :settled)
  })
}
