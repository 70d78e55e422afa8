// Follows the example in README.md, so that it goes on running as shown.
import test_tabs { BrowserTab, css, open_tab }
import server/scenarios { checkpoint, wait }
import ./account { address_of, mailed_code, sign_in_by_form }
import ./inbox { told }
import ./main { play }
import ./screens { figures, type_range }

with scenarios, test_tabs

// Returns the tab in which they've accepted, and signed in.
fn invite(lead: BrowserTab, name: Str, role: Str) -> BrowserTab {
  since = checkpoint()
  lead.type("Their name", name)
  lead.type("Their email", address_of(name))
  lead.type("Their role", role)
  lead.click("Invite")
  tab = open_tab("/reset#{mailed_code(name, since)}", browser: name)
  tab.type("Password", "a-long-password")
  tab.click("Set password")
  tab.click("Sign in with it")
  sign_in_by_form(tab, name, "a-long-password")
  tab
}

fn state_limits(tab: BrowserTab, low: Str, high: Str, reason: Str) {
  tab.click(css(".turns a"))
  type_range(tab, low, high)
  tab.type("Reason", reason)
  tab.click("Save limits")
}

test "the README's example settles a dimension, and then reopens it" {
  play(() => {
    lead = open_tab("/")
    sign_in_by_form(lead, "lead", "a-password")
    lead.click("Team")
    sam = invite(lead, "Sam", "structures")
    bea = invite(lead, "Bea", "brakes")
    tom = invite(lead, "Tom", "stowage")

    lead.click("Dimensions")
    lead.click("New dimension")
    lead.type("Name", "Axle diameter")
    lead.click("Add dimension")
    expect lead.is_visible("Waiting for limits")
    wait(5s)
    state_limits(sam, "140", "170", "A thinner axle bends.")
    state_limits(bea, "120", "160", "The brake slides over it.")
    state_limits(tom, "100", "200", "It has to fit the bay.")
    wait(5s)
    expect lead.is_visible("Ready to narrow")
    expect figures(lead)[..2] == ["Everyone accepts", "140 to 160 mm"]

    lead.click("Middle half")
    lead.click("Agree 145 to 155 mm")
    lead.click("Midpoint")
    lead.click("Settle at 150 mm")
    expect lead.is_visible("Settled")

    wait(5s)
    since = checkpoint()
    bea.type("Highest", "148")
    expect bea.has_text(css(".consequences"), "Saving reopens this dimension")
    bea.click("Save limits")
    expect told(since, "Axle diameter", lead.address().cut_last('/').1 else "", [
      "Axle diameter was agreed at 150 mm.",
      "Reopened by new limits from Bea",
      "Their new limits are 120 to 148 mm.",
    ]) == "lead sam tom"
    expect lead.is_visible("Reopened") and lead.has_text(css(".panel"), "from 140 to 148 mm")
  })
}
