// Lays screens out in Chromium, and checks that everything on them can be read in full.
import calls { Edit }
import test_tabs { BoundingBox, BrowserTab, css }
import server/scenarios
import ../share/ranges { Range }
import ./dimension { Details }
import ./dimensions
import ./main { play }
import ./team { details_of, gather, position, set_limits, setting }

with scenarios, test_tabs

const phone = 390

fn is_inside(inner: BoundingBox, outer: BoundingBox) -> Bool {
  outer.x <= inner.x and inner.x + inner.width <= outer.x + outer.width
}

// Each figure is inside the card, and clear of every other and of the lanes' names.
fn check_drawing(tab: BrowserTab) {
  card = tab.bounding_box(css(".drawing"))
  labels = tab.bounding_boxes(css(".drawing :is(.low, .high, .axis span, .label > *)"))
  expect labels.filter(label => not is_inside(label, card)) == []
  for i, label in labels {
    expect labels[..i].filter(other => other.overlaps(label)) == []
  }

  expect not tab.overflows_horizontally(css(".drawing .label > *"))
}

test "a long name with no spaces stays on a phone's screen" {
  play(() => {
    team = gather()
    tab = team.lead.open_tab("/dimensions/{team.add("W".repeat(79))}")
    tab.resize(phone, 800)
    expect not tab.overflows_horizontally(css("html"))
  })
}

test "the drawing's labels are whole for the widest limits" {
  play(() => {
    team = gather()
    id = team.add("Axle")
    for specialist in [copy team.sam, copy team.bea] {
      set_limits(specialist, id, -1_000_000_000, 1_000_000_000)
    }

    tab = team.bea.open_tab("/dimensions/{id}")
    tab.resize(each(phone, 1280), 800)
    check_drawing(tab)
  })
}
