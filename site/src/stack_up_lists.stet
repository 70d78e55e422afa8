// The links between a stack-up and its parts.
import ../../src/stack_up { NamedPart }
import ../../src/summary { Summary }
import ./verdict { StatusBadge }

pub view Parts(whole: Summary) {
  <div class="related parts">
    <h2>"Parts"</h2>
    <p class="figure formula">{whole.formula}</p>
    <ul class="list">
      for part in whole.parts {
        <li>
          <div>
            <a href="/dimensions/{part.id}">{part.name}</a>
            <small>{range_in_words(part)}</small>
          </div>
          <StatusBadge status={part.status}/>
        </li>
      }
    </ul>
  </div>
}

fn range_in_words(part: NamedPart) -> Text {
  range = part.range else return "No range yet, in {part.unit}"
  "{if part.is_agreed { "Agreed" } else { "Overlap" }}: {range.in_words(part.unit)}"
}
