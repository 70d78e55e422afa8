// A history that's longer than a screen opens with. test/long_history.py has a far longer one.
import calls { Edit }
import test_tabs { BrowserTab, css }
import server/scenarios { TestClient, wait }
import ./account { signed_in }
import ./history
import ./main { play }
import ./people { invited }
import ./team { adding, gather, replace_limits, set_limits }

with scenarios, test_tabs

// Each comment is its number.
fn post_comments(author: TestClient, id: Str, first: Int, last: Int) {
  for number in first..=last { author.send(Server.history.comment(id, "{number}")) }
  wait(5s)
}

fn comments(tab: BrowserTab) -> List<Int> { tab.texts(css(".said")).filter_map(it => it.to_int()) }

fn counting_down(newest: Int, oldest: Int) -> List<Int> {
  List.filled_by(newest - oldest + 1, i => newest - i)
}

test "a screen opens with the newest hundred entries, and still has its steps and its cause" {
  set_time_limit(2m)
  play(() => {
    team = gather()
    id = team.add_in_conflict()
    set_limits(team.bea, id, 120, 155)
    team.narrow(id, 145, 150)
    team.reopen(id, reason: "New loads")
    post_comments(team.bea, id, 1, 250)
    tab = team.tom.open_tab("/dimensions/{id}")
    expect comments(tab) == counting_down(250, 151)
    expect tab.is_visible("Reopened by Lead engineer: New loads")
    expect tab.texts(css(".step strong, .step .low, .step .high")) == ["Step 1", "145", "150"]

    post_comments(team.sam, id, 251, 251)
    oldest = comments(tab).last() else panic("there are comments")
    tab.click("Show earlier")
    expect comments(tab) == counting_down(251, oldest - 100)
    wait(1s)
    tab.click("Show earlier")
    expect comments(tab) == counting_down(251, 1) and tab.count(css(".timeline .deed")) == 258
    expect not tab.is_visible("Show earlier")
  })
}

test "earlier entries follow a change of name, whoever they name" {
  play(() => {
    team = gather()
    (id, ben) = (team.add_in_conflict(), invited("Ben", :brakes).0)
    set_limits(ben, id, 100, 200)
    team.set_role("Bea", :stowage)
    replace_limits(ben, id, "Bea")
    team.set_role("Bea", :brakes)
    post_comments(ben, id, 1, 100)
    tab = ben.open_tab("/dimensions/{id}")
    tab.click("Show earlier")
    _ = team.bea.send(Server.account.rename(Edit.of("Bea", "Beatrix")))
    wait(5s)
    expect tab.texts(css(".deed")).filter(it => it.contains("Bea")) == [
      "Lead engineer brought back Beatrix's limits of 120 to 135 mm",
      "Ben replaced Beatrix's limits of 120 to 135 mm with their own",
      "Beatrix stated brakes limits of 120 to 135 mm",
    ]
  })
}

// A hidden tab hears of a whole burst at once, when it's shown again.
type Step = show_earlier | post(Burst, is_hidden: Bool)
type Steps = List<Step> where 4 <= it.size <= 6

table Burst     | size: Int {
  one           | 1
  almost_a_page | 99
  a_page        | 100
  over_a_page   | 101
}

const first_button = css(".timeline .earlier:not(.earlier ~ .earlier) button")

test "a screen is sent only the newest entries, and can read every other once and in order" (
  steps: Steps,
) {
  set_time_limit(5m)
  play(() => {
    lead = signed_in("lead")
    id = lead.send(adding("Axle"))
    var newest = 10_120
    post_comments(lead, id, 10_001, newest)
    tab = lead.open_tab("/dimensions/{id}")
    expect tab.received_text().contains("\"10021\"")
      and not tab.received_text().contains("\"10020\"")
    for step in steps {
      match step {
        :show_earlier => if tab.count(first_button) == 1 { show_earlier(tab) }
        :post(burst, is_hidden) => {
          if is_hidden { tab.hide() }
          post_comments(lead, id, newest + 1, newest + burst.size)
          newest += burst.size
          if is_hidden { tab.show() }
          wait(5s)
        }
      }

      expect comments(tab)[..100] == counting_down(newest, newest - 99)
    }

    while tab.count(first_button) == 1 { show_earlier(tab) }
    expect comments(tab) == counting_down(newest, 10_001)
    expect tab.texts(css(".deed")).last() == "Lead engineer added this dimension"
  })
}

fn show_earlier(tab: BrowserTab) {
  before = tab.count(css(".deed"))
  tab.click(first_button)
  wait(1s)
  expect 1 <= tab.count(css(".deed")) - before <= 100
}
