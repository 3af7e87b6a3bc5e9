// The fields that the inspector's forms share.
import ../rules/screens { Length, Unit, length_of, max_amount }
import ../state/editor
import ../state/transport

// A new unit keeps the length as it is on the timeline's screen.
pub view LengthField(label: Str, length: Length, on.change: Length, least: Int = 0) {
  live screen = editor.current.screens.of(transport.lead)

  <div class="field">
    <span>{label}</span>
    <NumberField
      label={label}
      number={length.amount}
      least={least}
      most={max_amount}
      on.change={on.change(Length { ..length, amount: value })}
    />
    <select
      aria-label="{label} unit"
      value={length.unit}
      on.change={on.change(length_of(length.pixels(@screen), value, @screen))}
    >
      for unit in Unit.all { <option value={unit.name}>{unit.name}</option> }
    </select>
  </div>
}

// Only a whole number in range is passed on. The field goes back to the last of those when it's
// left.
pub view NumberField(label: Str, number: Int, least: Int, most: Int, on.change: Int) {
  var typed: Text? = none

  <input
    type="number"
    aria-label={label}
    aria-invalid={@typed is some(text) and text.to_int() != number}
    min={least}
    max={most}
    value={@typed else "{number}"}
    on.input={
      @typed = value
      if value.to_int() is some(entered) and least <= entered <= most { on.change(entered) }
    }
    on.blur={@typed = none}
  />
}

pub view PercentField(label: Str, percent: Int, on.change: Int, least: Int = 0, most: Int = 100) {
  <label class="field">
    <span>{label}</span>
    <input
      type="range"
      aria-label={label}
      min={least}
      max={most}
      value={percent}
      on.input={on.change(value)}
    />
    <span class="percent">"{percent}%"</span>
  </label>
}
