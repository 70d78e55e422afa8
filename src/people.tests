import tasks
import test_tabs { css, role }
import server/scenarios { TestClient, anonymous, becomes_true, checkpoint }
import ./account { address_of, joined, mailed_code, signed_in }
import ./dimensions
import ./main { play }
import ./people
import ./reset

// Returns someone whom the first lead has invited, and their account's id.
pub fn invited(name: Str, given: Role = :observer) -> (TestClient, Text) {
  (id, code) = invitation_for(name, given: given)
  anonymous().send(Server.reset.set_password(code, "a-password"))
  (signed_in(name), id)
}

// Returns the id of someone who hasn't accepted yet, and the code in their link.
pub fn invitation_for(name: Str, given: Role = :brakes) -> (Text, Text) {
  (lead, since) = (signed_in("lead"), checkpoint())
  id = lead.send(Server.people.invite(name, address_of(name), given))
  (id, mailed_code(name, since))
}

pub fn id_of(lead: TestClient, name: Str) -> Text {
  everyone = lead.send(Server.people.list())
  copy (everyone.first_where(it => it.email == address_of(name)) else panic("not listed")).id
}

test "a lead invites another, demotes them, and disables them" with scenarios, test_tabs {
  play(() => {
    (office, since) = (signed_in("lead").open_tab("/"), checkpoint())
    office.click("Team")
    office.type("Their name", "ann")
    office.type("Their email", "ann@example.com")
    office.type("Their role", "lead")
    office.click("Invite")
    anonymous().send(Server.reset.set_password(mailed_code("ann", since), "a-password"))

    ann = signed_in("ann")
    expect ann.send(Server.people.list()).size == 2
    office.click("Change ann@example.com")
    office.click(role(:menuitemradio, "Brakes specialist"))
    expect office.texts(css(".alert")) == ["Nobody speaks for Structures or Stowage yet."]
    expect ann.send(Server.people.list()) fails e and e.kind is :forbidden
    office.click("Change ann@example.com")
    office.click("Disable account")
    expect ann.send(Server.people.list()) fails e and e.kind is :signed_out
    expect office.has_text(css(".alert"), "Structures or Brakes or Stowage")
  })
}

test "someone who joins sees nothing until a lead lets them in" with scenarios, test_tabs {
  play(() => {
    ann = joined("ann")
    expect ann.send(Server.dimensions.list()) fails e and e.kind is :forbidden
    tab = ann.open_tab("/")
    expect tab.is_visible("You're nearly in")

    office = signed_in("lead").open_tab("/people")
    expect office.is_visible("1 waiting")
    office.click("Change ann@example.com")
    office.click(role(:menuitemradio, "Observer"))
    expect becomes_true(15s, () => tab.is_visible(role(:heading, "Dimensions")))
    expect not tab.is_visible("Team") and not office.is_visible("1 waiting")
  })
}

test "only a lead can invite someone, give a role or disable an account" with scenarios {
  play(() => {
    ((ann, ann_id), (_, bo_id)) = (invited("ann", each(:observer, :stowage)), invited("bo"))
    inviting = Server.people.invite("cy", "cy@example.com", :observer)
    expect ann.send(inviting) fails e and e.kind is :forbidden
    for id in [ann_id, bo_id, id_of(signed_in("lead"), "lead")] {
      expect ann.send(Server.people.set_role(id, :lead)) fails e and e.kind is :forbidden
      expect ann.send(Server.people.set_disabled(id, true)) fails e and e.kind is :forbidden
    }
  })
}

test "a lead can disable another, even the first, but can't change their own account"
    with scenarios {
  play(() => {
    ((ann, ann_id), first) = (invited("ann", :lead), signed_in("lead"))
    ann.send(Server.people.set_disabled(id_of(ann, "lead"), true))
    expect first.send(Server.people.list()) fails e and e.kind is :signed_out
    expect ann.send(Server.people.set_disabled(ann_id, true)) fails e and e.kind is :forbidden
    expect ann.send(Server.people.set_role(ann_id, :brakes)) fails e and e.kind is :forbidden
  })
}

test "if two leads remove each other at once, one is left" with scenarios {
  play(() => {
    ((ann, ann_id), first) = (invited("ann", :lead), signed_in("lead"))
    removing_ann =
      each(Server.people.set_disabled(ann_id, true), Server.people.set_role(ann_id, :observer))
    racing = [
      ann.new_call(Server.people.set_role(id_of(ann, "lead"), :observer)),
      first.new_call(removing_ann),
    ]
    simulate(only: [], () => {
      _ = tasks.map_index(2, i => racing[i].send())
      replies = [ann.post_call(Server.people.list()), first.post_call(Server.people.list())]
      expect replies.count(reply => reply.status() == 200) == 1
    })
  })
}

test "withdrawing an invitation ends its link, and frees its address" with scenarios, test_tabs {
  play(() => {
    ((_, code), (_, other_code)) = (invitation_for("ann"), invitation_for("bo"))
    lead = signed_in("lead")
    office = lead.open_tab("/people")
    office.click("Change ann@example.com")
    office.click("Withdraw invitation")
    expect office.texts(css("li small")) == ["bo@example.com", "lead@example.com"]
    expect anonymous().send(Server.reset.set_password(code, "a-password")) fails e
      and e.kind is :invalid
    anonymous().send(Server.reset.set_password(other_code, "a-password"))

    // She doesn't get the role that she was offered.
    expect joined("ann").send(Server.account.me()).role is :waiting
  })
}

test "only a lead withdraws an invitation, and not once it's accepted" with scenarios {
  play(() => {
    (lead, (ann, ann_id), (bo_id, _)) =
      (signed_in("lead"), invited("ann", :brakes), invitation_for("bo"))
    everyone = lead.send(Server.people.list())
    expect ann.send(Server.people.withdraw(bo_id)) fails e and e.kind is :forbidden
    expect lead.post_call(Server.people.withdraw(ann_id)).contains("in_use")
    expect lead.send(Server.people.list()) == everyone
  })
}

test "inviting a member again can't rename them or change their role" with scenarios {
  play(() => {
    (lead, (ann, _)) = (signed_in("lead"), invited("ann", :brakes))
    before = ann.send(Server.account.me())
    expect lead.post_call(Server.people.invite("Amy", address_of("ann"), :observer))
      .contains("taken")
    expect ann.send(Server.account.me()) == before
  })
}
