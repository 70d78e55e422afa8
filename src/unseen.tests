// A rewording or a reopening reaches a screen on which someone has already typed.
import test_tabs { BrowserTab, css }
import server/scenarios { TestClient, kill, start, wait }
import ./account { sign_in_by_form, signed_in }
import ./gear { add_part }
import ./main { play }
import ./people { invited }
import ./reopening_mail { reopen }
import ./team { gather, limits_on, look, type_range }

with scenarios, test_tabs

// They change their password in another browser, and `tab` asks them to sign in.
fn end_session(tab: BrowserTab, name: Str) {
  _ = signed_in(name).send(Server.account.change_password("a-password", "another-password"))
  expect scenarios.becomes_true(2m, () => tab.is_visible("Your session has ended."))
}

fn type_limits(tab: BrowserTab) {
  type_range(tab, "140", "160")
  tab.type("Reason", "It has to fit.")
}

fn in_fields(tab: BrowserTab) -> (Text, Text) { (tab.value("Lowest"), tab.value("Highest")) }

test "a rewording that comes with a sign-in or a comment stops the next save, once" {
  play(() => {
    team = gather()
    id = team.add("Axle diameter")
    tab = team.tom.open_tab("/dimensions/{id}")
    type_limits(tab)
    is_renamed = each(true, false)
    if each("signing in", "commenting") == "signing in" {
      end_session(tab, "Tom")
      if is_renamed { team.rename(id, "Axle radius") }
      sign_in_by_form(tab, "Tom", "another-password")
    } else {
      tab.type("Your comment", "Is this the outside?")
      kill()
      wait(12s)
      start([])
      if is_renamed { team.rename(id, "Axle radius") }
      expect tab.texts(css("h1")) == ["Axle diameter"]
      tab.click("Comment")
    }

    wait(1s)
    if is_renamed {
      expect tab.texts(css("h1")) == ["Axle radius"]
      tab.click("Save limits")
      expect limits_on(team.lead, id).is_empty() and in_fields(tab) == ("140", "160")
      expect tab.has_text(css(".panel"), "This dimension has been reworded since you saw it.")
      wait(1s)
    }

    tab.click("Save limits")
    expect limits_on(team.lead, id) == ["Tom 140 to 160 mm"]
  })
}

test "a reload puts figures back, unless they were typed before a rewording" {
  play(() => {
    team = gather()
    id = team.add("Axle diameter")
    tab = team.tom.open_tab("/dimensions/{id}")
    type_limits(tab)
    is_renamed = each(true, false)
    if is_renamed { team.rename(id, "Axle radius") }
    wait(5s)
    tab.reload()
    tab.click("Save limits")
    expect limits_on(team.lead, id).is_empty() == is_renamed
  })
}

test "a reopening that comes with a sign-in stops the next step, once" {
  play(() => {
    team = gather()
    id = add_part(team, "Track", 100, 200)
    team.narrow(id, 120, 180)
    tab = invited("Lee", :lead).0.open_tab("/dimensions/{id}")
    tab.click("Midpoint")
    end_session(tab, "Lee")
    reopen(team, id, reason: "New loads")
    sign_in_by_form(tab, "Lee", "another-password")
    wait(1s)
    tab.click("Settle at 150 mm")
    expect look(team.lead, id).status is :reopened
    expect tab.has_text(css(".panel"), "has changed or been reopened since you saw it.")
    wait(1s)
    tab.click("Settle at 150 mm")
    expect look(team.lead, id).status is :settled
  })
}
