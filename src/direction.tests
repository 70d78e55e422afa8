// A name or a unit stands in sentences, before other people's figures. U+202E in one would have the
// browser write the rest of the sentence backwards, so that a gap of 59.25 reads as 52.95.
import calls { Edit }
import test_tabs { css }
import server/scenarios
import ./account
import ./dimensions
import ./main { play }
import ./team { details_of, gather, set_limits }

with scenarios, test_tabs

test "neither a name nor a unit can turn a conflict's figures around" {
  play(() => {
    team = gather()
    (name, unit) = each(("Sam\u{202e}", "mm"), ("Sam", "mm\u{202e}"))
    _ = team.sam.send(Server.account.rename(Edit.of("Sam", name)))
    id = team.lead.send(Server.dimensions.add(details_of("Axle"), unit))
    set_limits(team.sam, id, 400, 450)
    set_limits(team.bea, id, 509.25, 600)
    expect team.lead.open_tab("/dimensions/{id}").texts(css(".verdict p")) == [
      "Sam (Structures) accepts at most 450 mm, but Bea (Brakes) needs at least 509.25 mm. The gap is 59.25 mm.",
    ]
  })
}
