// A name or a unit stands in sentences, before other people's figures. U+202E in one would have the
// browser write the rest of the sentence backwards, so that a gap of 59.25 reads as 52.95.
import calls { Edit }
import test_tabs { css }
import server/scenarios { anonymous, checkpoint }
import ./account { mailed_code, signed_in }
import ./dimensions
import ./main { play }
import ./people
import ./team { details_of, gather, set_limits }

with scenarios, test_tabs

test "neither a name nor a unit can turn a conflict's figures around" {
  play(() => {
    team = gather()
    (name, unit) = each(("Sam\u{202e}", "mm"), ("Sam", "mm\u{202e}"))
    _ = team.sam.send(Server.account.rename(Edit.of("Sam", name)))
    id = team.lead.send(Server.dimensions.add(details_of("Axle"), unit))
    set_limits(team.sam, id, 400, 450)
    set_limits(team.bea, id, 509.25, 600)
    expect team.lead.open_tab("/dimensions/{id}").texts(css(".verdict p")) == [
      "Sam (Structures) accepts at most 450 mm, but Bea (Brakes) needs at least 509.25 mm. The gap is 59.25 mm.",
    ]
  })
}

test "a pasted name is saved without its direction controls, on joining or being invited" {
  play(() => {
    (lead, since) = (signed_in("lead"), checkpoint())
    (pasted, address) = ("\u{202a}Ann\u{202c}", "ann@example.com")
    _ = anonymous().post_call(Server.account.join(pasted, address, "a-password", none))
    code = mailed_code("ann", since)
    _ = anonymous().post_call(Server.account.join(pasted, address, "a-password", code))
    _ = lead.send(Server.people.invite("\u{2067}דנה\u{2069}", "dana@example.com", :brakes))
    expect lead.send(Server.people.list()).map(it => it.name) == ["Lead engineer", "Ann", "דנה"]
  })
}

test "a name needs more than direction controls" {
  play(() => {
    expect signed_in("lead")
        .send(Server.account.rename(Edit.of("Lead engineer", " \u{202e}"))) fails e
      and e.message == "Enter a name."
  })
}
