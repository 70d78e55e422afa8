// The lead's dialog for adding a stack-up.
import editing { Draft }
import icons { Icon }
import router
import widgets/dialog
import ../../share/details { Details }
import ../../share/disciplines { Discipline }
import ../../share/spans { Factor, fewest_parts, most_parts }
import ../../src/dimension { Part, Unit }
import ../../src/dimensions
import ../../src/summary { Summary }
import ./details_forms { DetailsFields, UnitField }

data Row { key number: Int, id: Text, factor: Factor }
data Typed { details: Details, rows: List<Row> }

// `choices` are the dimensions that may be its parts.
pub view NewStackUpDialog(choices: [Summary], on.close) {
  var draft = Draft<Typed>.blank().preset((edit start) => {
    start.details.asked.set(Discipline.all)
    for number in 0..fewest_parts { add_row(edit start, number) }
  })

  fn save(typed: Typed, unit: Unit) {
    parts = typed.rows.map(row => Part { id: row.id, factor: row.factor })
    id = await Server.dimensions.add_stack_up(typed.details, unit, parts)
    router.push("/dimensions/{id}")
  }

  <dialog.Dialog aria-label="New stack-up" on.close={on.close()}>
    <form edits={edit @draft} key={1} on.submit={await save(form)}>
      <h2>"New stack-up"</h2>
      <DetailsFields details={edit @draft.details}/>
      <UnitField/>
      <fieldset>
        <legend>"The sum of"</legend>
        for i, _row in @draft.rows {
          <div class="part-fields">
            <input
              aria-label="Factor {i + 1}"
              value={edit @draft.rows[i].factor}
              required
              autocomplete="off"
            />
            <span>"×"</span>
            <select aria-label="Part {i + 1}" value={edit @draft.rows[i].id} required>
              <option value="">"Choose a dimension"</option>
              for choice in choices {
                <option value={choice.id}>"{choice.details.name} ({choice.unit})"</option>
              }
            </select>
            <button
              type="button"
              class="ghost icon"
              aria-label="Remove part {i + 1}"
              disabled={@draft.rows.size <= fewest_parts}
              on.click={_ = @draft.rows.remove(i)}
            >
              <Icon name={icons.x}/>
            </button>
          </div>
        }
        <div class="row">
          <button
            type="button"
            class="small"
            disabled={@draft.rows.size >= most_parts}
            on.click={add_row(edit @draft, Random.below(1 << 50))}
          >
            <Icon name={icons.plus}/>"Add a part"
          </button>
        </div>
        <small class="muted">
          "A factor can convert a unit, or subtract a part. Parts and factors can't be changed later."
        </small>
      </fieldset>
      <footer>
        <button type="button" on.click={on.close()}>"Cancel"</button>
        <button class="primary">"Add stack-up"</button>
      </footer>
    </form>
  </dialog.Dialog>
}

// The factor is entered as text, since a draft would print it as 1.000.
fn add_row(edit draft: Draft<Typed>, number: Int) {
  edit row = draft.rows.add()
  row.number.set(number)
  editing.enter(edit row.factor, "1")
}
