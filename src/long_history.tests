// A history that's longer than a screen opens with. test/long_history.py has a far longer one.
import calls { Seen }
import test_tabs { BrowserTab, css }
import server/scenarios { TestClient, wait }
import ./agreement
import ./history
import ./main { play }
import ./team { gather, look, set_limits }

with scenarios, test_tabs

// Each comment is its number.
fn post_comments(author: TestClient, id: Str, first: Int, last: Int) {
  for number in first..=last { author.send(Server.history.comment(id, "{number}")) }
  wait(5s)
}

fn comments(tab: BrowserTab) -> List<Int> { tab.texts(css(".said")).filter_map(it => it.to_int()) }

fn counting_down(newest: Int, oldest: Int) -> List<Int> {
  List.filled_by(newest - oldest + 1, i => newest - i)
}

test "a screen opens with the newest hundred entries, and still has its steps and its cause" {
  set_time_limit(2m)
  play(() => {
    team = gather()
    id = team.add_in_conflict()
    set_limits(team.bea, id, 120, 155)
    team.narrow(id, 145, 150)
    team.lead.send(Server.agreement.reopen(id, Seen.of(look(team.lead, id).agreement), "New loads"))
    post_comments(team.bea, id, 1, 250)
    tab = team.tom.open_tab("/dimensions/{id}")
    expect comments(tab) == counting_down(250, 151)
    expect tab.is_visible("Reopened by Lead engineer: New loads")
    expect tab.texts(css(".step strong, .step .low, .step .high")) == ["Step 1", "145", "150"]

    post_comments(team.sam, id, 251, 251)
    oldest = comments(tab).last() else panic("there are comments")
    tab.click("Show earlier")
    expect comments(tab) == counting_down(251, oldest - 100)
    wait(1s)
    tab.click("Show earlier")
    expect comments(tab) == counting_down(251, 1) and tab.count(css(".timeline .deed")) == 258
    expect not tab.is_visible("Show earlier")
  })
}
