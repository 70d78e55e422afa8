// The two fields in which a range is typed.
import editing { Draft }
import ../../share/ranges { Range, Value }

pub view RangeFields(edit range: Draft<Range>, unit: Str) {
  <div class="range-fields">
    <ValueField label="Lowest" value={edit @range.low} unit={unit}/>
    <ValueField label="Highest" value={edit @range.high} unit={unit}/>
  </div>
}

// There's no `inputmode`, since a phone's keypad for decimals may have no minus sign.
view ValueField(label: Str, edit value: Draft<Value>, unit: Str) {
  <label>
    {label}
    <span class="input">
      <input aria-label={label} value={edit @value} required autocomplete="off"/>
      <span>{unit}</span>
    </span>
  </label>
}
