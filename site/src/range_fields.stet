// The two fields in which a range is typed.
import editing { Draft }
import ../../share/ranges { Range, Value, number }

pub view RangeFields(edit range: Draft<Range>, unit: Str) {
  <div
    class="range-fields"
    class.stacked={max(@range.low.text().size, @range.high.text().size) > 7}
  >
    <ValueField label="Lowest" value={edit @range.low} unit={unit}/>
    <ValueField label="Highest" value={edit @range.high} unit={unit}/>
  </div>
}

// There's no `inputmode`, since a phone's keypad for decimals may have no minus sign.
view ValueField(label: Str, edit value: Draft<Value>, unit: Str) {
  var is_typing = false

  task tidy {
    run while not @is_typing
    restart on @value.text()

    drop_zeros(edit @value)
  }

  <label>
    {label}
    <span class="input">
      <input
        aria-label={label}
        value={edit @value}
        on.input={@is_typing = true}
        on.change={@is_typing = false}
        on.blur={@is_typing = false}
        required
        autocomplete="off"
      />
      <span>{unit}</span>
    </span>
  </label>
}

// A draft prints a value with all three decimals. This changes only what its field shows, since the
// form would take any other change for an edit.
pub fn drop_zeros(edit value: Draft<Value>) {
  given = value.value() else return
  if value.text() == given.text() {
    editing.enter(edit value, given.text(), shown: number(given))
  }
}
