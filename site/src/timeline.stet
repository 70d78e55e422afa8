// A dimension's history and discussion, newest first.
import avatar { Avatar }
import locale
import widgets/relative_time { RelativeTime }
import ../../share/comebacks
import ../../share/details { Details }
import ../../share/event { Event, KnockOn, Statement }
import ../../src/history { NamedEntry }
import ../../src/summary { Summary }
import ./findings
import ./scrollback { scrollback }

pub view Timeline(dimension: Summary, newest: [NamedEntry], may_comment: Bool) {
  live history = scrollback(dimension.id, newest)

  <div class="stack">
    <h2>"History and discussion"</h2>
    if may_comment { <CommentForm id={dimension.id}/> }
    <ol class="timeline">
      for i, entry in reverse @history.entries {
        <Entry entry={entry} dimension={dimension}/>

        // More than a page can arrive at once, so some may also be missing in the middle.
        if entry.number - 1 != (@history.entries.get(i - 1)?.number else 0) {
          <li class="earlier">
            <button class="ghost" on.click={@history.show_earlier(entry.id)}>"Show earlier"</button>
          </li>
        }
      }
    </ol>
  </div>
}

view CommentForm(id: Str) {
  <form
    class="comment"
    key={id}
    on.submit={
      await Server.history.comment(id, form)
      form.reset()
    }
  >
    <div>
      <textarea
        name="text"
        aria-label="Your comment"
        rows="1"
        required
        placeholder="Ask a question, or suggest a trade"
      ></textarea>
    </div>
    <button>"Comment"</button>
  </form>
}

view Entry(entry: NamedEntry, dimension: Summary) {
  <li>
    <Avatar name={entry.author}/>
    <div>
      <p class="deed"><strong>{entry.author}</strong> " {deed(entry, dimension.unit)}"</p>
      if words_in(entry.event) is some(words) {
        <blockquote class="written" class.said={entry.event is :commented(_)}>{words}</blockquote>
      }
      if entry.event is :revised(earlier, details) | :reworded(earlier, details, _) {
        <Replaced earlier={earlier} details={details}/>
      }
      if entry.event.range_reopened() is some(agreed) {
        <p class="warning">"That reopened the agreed {agreed.in_words(dimension.unit)}."</p>
      }
      if entry.knock_on is some(knock_on) {
        <p class="warning">{knock_on_in_words(knock_on, dimension)}</p>
      }
    </div>
    <RelativeTime class="muted" at={entry.at} is_past={true}/>
  </li>
}

// The parts of a dimension's details that an edit replaced.
view Replaced(earlier: Details, details: Details) {
  if earlier.name != details.name { <p class="muted">"It was called {earlier.name}."</p> }
  if earlier.description != details.description {
    <p class="muted written">
      if earlier.description.is_blank() {
        "It didn't say how it was measured."
      } else {
        "How it was measured: {earlier.description}"
      }
    </p>
  }
  if earlier.asked != details.asked {
    <p class="muted">"It waited for {findings.titles(earlier.asked)}."</p>
  }
}

// What someone did, as it follows their name.
fn deed(entry: NamedEntry, unit: Str) -> Text {
  match entry.event {
    :added => "added this dimension"
    :edited(details) | :revised(_, details) =>
      "edited it: {details.name}, waiting for {findings.titles(details.asked)}"
    :reworded(_, details, _) =>
      "reworded it: {details.name}, waiting for {findings.titles(details.asked)}"
    :archived => "archived it"
    :restored => "restored it"
    :stated(statement) => stating(statement, unit)
    :withdrew(range) => "withdrew their limits of {range.in_words(unit)}"
    :replaced(leaver, range) =>
      "replaced {leaver}'s limits of {range.in_words(unit)} with their own"
    :agreed(step, range) if range.is_single() =>
      "settled it at {range.in_words(unit)}, in step {step}"
    :agreed(step, range) => "agreed {range.in_words(unit)}, in step {step}"
    :reopened(_) => "reopened it"
    :commented(_) => "commented"
    :brought_back(comeback) => {
      limits = comeback.limits.map((id, it) => (copy entry.holders[id], it.position.range))
      comebacks.in_words(limits, comeback.by_restoring, unit)
    }
    :knocked_on if entry.knock_on is some(:reworded(_, _)) => "reworded one of its parts"
    :knocked_on => "reopened it, by way of a stack-up"
  }
}

fn knock_on_in_words(knock_on: KnockOn, dimension: Summary) -> Text {
  match knock_on {
    :reopened(stack_up_id, agreed) => "Limits on {stack_up_name(dimension, stack_up_id)} reopened the agreed {agreed.in_words(dimension.unit)}."
    :reworded(earlier, part_wordings) => {
      var reworded = List<Text>()
      for i, part in dimension.parts {
        if earlier[i] != part_wordings[i] { reworded.push(part.name) }
      }

      "Rewording {locale.list(reworded)} counts as rewording this too."
    }
  }
}

// The history is sent separately, so it can be a moment ahead of `part`.
fn stack_up_name(part: Summary, id: Str) -> Text {
  part.stack_ups.first_where(it => it.id == id)?.name else "a stack-up"
}

fn stating(statement: Statement, unit: Str) -> Text {
  range = statement.position.range
  limits: Text = "{statement.discipline.name} limits"
  earlier = statement.earlier else return "stated {limits} of {range.in_words(unit)}"
  if statement.confirms and earlier == range and statement.moved_from is none {
    return "confirmed their limits of {range.in_words(unit)}"
  }

  confirming = if statement.confirms { ", for the new wording" } else { "" }
  if statement.moved_from is some(former) {
    change: Text = if earlier == range { "" } else { ", which are now {range.in_words(unit)}," }
    move: Text = "from {former.name} to {statement.discipline.name}"
    return "moved their limits of {earlier.in_words(unit)}{change} {move}{confirming}"
  }

  if earlier == range {
    return "gave a new reason for their limits of {range.in_words(unit)}"
  }

  "changed their {limits}, which were {earlier.in_words(unit)} and are now {range.in_words(unit)}{confirming}"
}

fn words_in(event: Event) -> Text? {
  match event {
    :edited(details) | :revised(_, details) | :reworded(_, details, _)
      if not details.description.is_blank() => details.description
    :stated(statement) => statement.position.reason
    :reopened(reason) => reason
    :commented(text) => text
    else => none
  }
}
