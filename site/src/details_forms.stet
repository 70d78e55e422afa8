// The lead's dialogs for adding a dimension and for editing one.
import editing { Draft }
import locale
import router
import widgets/dialog
import ../../share/details { Details }
import ../../share/disciplines { Discipline }
import ../../share/names
import ../../src/dimensions
import ../../src/summary { Summary }
import ./findings { standing_range }
import ./layout { Field }

const usual_units: List<Text> = ["mm", "in", "°", "kg", "kN", "bar"]

pub view NewDimensionDialog(on.close) {
  var draft = Draft<Details>.blank().preset((edit start) => start.asked.set(Discipline.all))

  <dialog.Dialog aria-label="New dimension" on.close={on.close()}>
    <form
      edits={edit @draft}
      key={1}
      on.submit={
        id = await Server.dimensions.add(form)
        router.push("/dimensions/{id}")
      }
    >
      <h2>"New dimension"</h2>
      <DetailsFields details={edit @draft}/>
      <UnitField/>
      <footer>
        <button type="button" on.click={on.close()}>"Cancel"</button>
        <button class="primary">"Add dimension"</button>
      </footer>
    </form>
  </dialog.Dialog>
}

pub view EditDimensionDialog(dimension: Summary, on.close) {
  var draft = Draft.of(dimension.details)
  live is_rewording = names.is_rewording(
    (dimension.details.name, dimension.details.description),
    (@draft.name.text(), @draft.description.text()),
  )
  live has_limits = not dimension.limits.is_empty() or dimension.has_limits_aside
  live stack_ups = dimension.stack_ups.map(it => it.name)

  <dialog.Dialog aria-label="Edit dimension" on.close={on.close()}>
    <form
      edits={edit @draft}
      key={dimension.id}
      on.submit={
        await Server.dimensions.update(dimension.id, form)
        on.close()
      }
    >
      <h2>"Edit dimension"</h2>
      <DetailsFields details={edit @draft}/>
      <div class="consequences" role="status">
        if @is_rewording and (@has_limits or dimension.agreement is not none) {
          <p class="alert warning">
            "This rewords the dimension. "
            if standing_range(dimension) is some(agreed) {
              "Saving reopens the agreed {agreed.in_words(dimension.unit)}. "
            }
            "Nothing can be agreed until each discipline that's asked has saved its limits again."
          </p>
        }
        if @is_rewording and not @stack_ups.is_empty() {
          <p class="alert warning">
            "This counts as rewording {locale.list(@stack_ups)}, where limits will have to be saved again."
          </p>
        }
      </div>
      <footer>
        <button type="button" on.click={on.close()}>"Cancel"</button>
        <button class="primary">"Save"</button>
      </footer>
    </form>
  </dialog.Dialog>
}

pub view DetailsFields(edit details: Draft<Details>) {
  <Field
    label="Name"
    value={edit @details.name}
    required
    autofocus
    autocomplete="off"
    placeholder="Shock strut stroke"
  />
  <div>
    <label>
      "How it's measured" <textarea value={edit @details.description} rows="2"></textarea>
    </label>
  </div>
  <fieldset>
    <legend>"Wait for limits from"</legend>
    <div class="row choices">
      for discipline in Discipline.all {
        <label>
          <input type="checkbox" value={discipline} checked={edit @details.asked}/> {
            discipline.title
          }
        </label>
      }
    </div>
    <small class="muted">
      "Any other specialist can add limits too, and they count just the same."
    </small>
  </fieldset>
}

pub view UnitField() {
  <div>
    <label>
      "Unit"
      <input name="unit" aria-label="Unit" value="mm" list="units" required autocomplete="off"/>
      <small>"This can't be changed later, since everyone's limits will be in it."</small>
    </label>
    <datalist id="units">
      for unit in usual_units { <option value={unit}></option> }
    </datalist>
  </div>
}
