// The links between a stack-up and its parts.
import ../../src/stack_up { NamedPart }
import ../../src/summary { NamedStackUp, Summary }
import ./verdict { StatusBadge }

pub view Parts(whole: Summary) {
  <div class="related parts">
    <h2>"Parts"</h2>
    <p class="figure formula">{whole.formula}</p>
    <ul class="list">
      for part in whole.parts {
        <li>
          <div>
            <a href="/dimensions/{part.id}">{part.name}</a>
            <small>{range_in_words(part)}</small>
          </div>
          <StatusBadge status={part.status}/>
        </li>
      }
    </ul>
  </div>
}

fn range_in_words(part: NamedPart) -> Text {
  range = part.range else return "No range yet, in {part.unit}"
  "{if part.is_agreed { "Agreed" } else { "Overlap" }}: {range.in_words(part.unit)}"
}

pub view StackUps(part: Summary) {
  <div class="related stack-ups">
    <h2>"Stack-ups"</h2>
    <ul class="list">
      for whole in part.stack_ups {
        <li>
          <div>
            <a href="/dimensions/{whole.id}">{whole.name}</a>
            if effect_in_words(whole, part.unit) is some(words) { <small>{words}</small> }
          </div>
          <StatusBadge status={whole.status}/>
        </li>
      }
    </ul>
  </div>
}

fn effect_in_words(whole: NamedStackUp, unit: Str) -> Text? {
  if whole.is_archived { return "Archived, so it binds nothing" }
  match whole.leeway {
    :undecided => none
    :range(range) => "Leaves this {range.in_words(unit)}"
    :nothing => "Leaves this no range"
  }
}
