// Lays screens out in Chromium, and checks that everything on them can be read in full.
import calls { Edit }
import test_tabs { BoundingBox, BrowserTab, css }
import server/scenarios
import ../share/details { Details }
import ../share/ranges { Range }
import ./dimensions
import ./gear { adding_up, times }
import ./main { play }
import ./team { details_of, gather, position, set_limits, setting }
import ./account

with scenarios, test_tabs

const phone = 390

fn is_inside(inner: BoundingBox, outer: BoundingBox) -> Bool {
  outer.x <= inner.x and inner.x + inner.width <= outer.x + outer.width
}

// Each figure is inside the card, and clear of every other and of the lanes' names.
fn check_drawing(tab: BrowserTab) {
  card = tab.bounding_box(css(".drawing"))
  labels = tab.bounding_boxes(css(".drawing :is(.low, .high, .axis span, .label > *)"))
  expect labels.filter(label => not is_inside(label, card)) == []
  for i, label in labels {
    expect labels[..i].filter(other => other.overlaps(label)) == []
  }

  expect not tab.overflows_horizontally(css(".drawing .label > *"))
}

test "a long name with no spaces stays on a phone's screen" {
  play(() => {
    team = gather()
    tab = team.lead.open_tab("/dimensions/{team.add("W".repeat(79))}")
    tab.resize(phone, 800)
    expect not tab.overflows_horizontally(css("html"))
  })
}

test "the drawing's labels are whole for the widest limits" {
  play(() => {
    team = gather()
    id = team.add("Axle")
    for specialist in [copy team.sam, copy team.bea] {
      set_limits(specialist, id, -1_000_000_000, 1_000_000_000)
    }

    tab = team.bea.open_tab("/dimensions/{id}")
    tab.resize(each(phone, 1280), 800)
    check_drawing(tab)
    expect not tab.overflows_horizontally(css("main input"))
  })
}

type Width = Int where 320 <= it <= 1_400

test "any figures fit the drawing, at any width" (first: Range, second: Range, width: Width) {
  set_time_limit(5m)
  play(() => {
    team = gather()
    id = team.add("Axle")
    set_limits(team.sam, id, first.low, first.high)
    set_limits(team.bea, id, second.low, second.high)
    tab = team.bea.open_tab("/dimensions/{id}")
    tab.set_reduced_motion(true)
    for zoom in ["Close up", "All limits"] {
      tab.click(zoom)
      for tried in [width, 320, 620, 980] {
        tab.resize(tried, 800)
        check_drawing(tab)
        expect not tab.overflows_horizontally(css("main input"))
      }
    }
  })
}

// Nothing is wider than the screen, or than the part of it that it's in. The look lets a row's
// link reach beyond its row, whatever it says, so there it's the link that has to hold its words.
fn check_screen(tab: BrowserTab) {
  for width in [320, phone, 800, 1_280] {
    tab.resize(width, 800)
    parts: List<Text> = [
      "html", "dialog", ".card", ".alert", "dd", "li:not(:has(> a))", "li > a", "td", "main button",
      "main input",
    ]
    expect parts.filter(part => tab.count(css(part)) > 0 and tab.overflows_horizontally(css(part)))
      == []
  }
}

test "every screen has room for the longest of all that people can type" {
  set_time_limit(5m)
  play(() => {
    team = gather()
    _ = team.bea.send(Server.account.rename(Edit.of("Bea", "B".repeat(100))))
    details = Details { ..details_of("W".repeat(80)), description: "D".repeat(500) }
    id = team.lead.send(Server.dimensions.add(details, "U".repeat(12)))
    longest = position(-999_999_999.999, 999_999_999.999, "R".repeat(500))
    for specialist in team.specialists() { _ = specialist.send(setting(specialist, id, longest)) }

    team.narrow(id, -999_999_999.998, 999_999_999.998)
    tab = team.lead.open_tab("/dimensions/{id}")
    tab.click("Upper half")
    check_screen(tab)
    check_drawing(tab)
    tab.click("Reopen by hand…")
    check_screen(tab)
    check_screen(team.lead.open_tab("/people"))

    set_limits(team.sam, id, -1_000_000_000, -1_000_000_000)
    team.set_archived(team.add("A".repeat(80)), true)
    check_screen(team.bea.open_tab("/dimensions/{id}"))
    board = team.bea.open_tab("/")
    board.click("1 archived")
    check_screen(board)
  })
}

test "the widest span can be read in full on a phone" {
  set_time_limit(5m)
  play(() => {
    team = gather()
    parts = List.filled_by(
      6,
      i => times(100, team.add_accepting("Part {i}", -1_000_000_000, 1_000_000_000)),
    )
    tab = team.tom.open_tab("/dimensions/{team.lead.send(adding_up("Sum", parts))}")
    tab.resize(each(320, phone), 800)
    expect tab.is_visible("-600000000000 to 600000000000 mm")
    expect tab.texts(css(".span :is(.low, .high)")) == ["-600000000000", "600000000000"]
    check_drawing(tab)
    check_screen(tab)
  })
}

test "the screens about a stack-up have room for the longest names and sums" {
  set_time_limit(5m)
  play(() => {
    team = gather()
    ids = List.filled_by(
      6,
      i => team.add_accepting("{"W".repeat(79)}{i}", -999_999_999.999, 999_999_999.999),
    )
    whole = team.lead.send(adding_up("S".repeat(80), ids.map(id => times(-99.999, id))))
    set_limits(team.tom, whole, -999_999_999.999, 999_999_999.999)
    tab = team.tom.open_tab("/dimensions/{whole}")
    tab.set_reduced_motion(true)
    check_screen(tab)
    for width in [320, 620, 980] {
      tab.resize(width, 800)
      check_drawing(tab)
    }

    team.rename(whole, "T".repeat(80))
    held_up = team.lead.open_tab("/")
    expect held_up.texts(css(".board small.warning"))
      == List.filled(6, Text("Held up by {"T".repeat(80)}"))
    check_screen(held_up)
    set_limits(team.tom, whole, -999_999_999.999, 999_999_999.999)

    for id in ids { team.narrow(id, -999_999.999, 999_999.999) }
    part = team.lead.open_tab("/dimensions/{ids[0]}")
    check_screen(part)
    check_drawing(part)
    board = team.lead.open_tab("/")
    check_screen(board)
    board.click("New stack-up")
    board.type("Factor 1", "-99.999")
    board.type("Part 1", ids[0])
    check_screen(board)
  })
}
