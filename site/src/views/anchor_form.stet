import ../rules/screens { max_amount }
import ../rules/story { Anchor, Block, Event }
import ../rules/wording { describe_anchor }
import ../state/editor
import ./controls { LengthField, PercentField }

// `which` is "Start" or "End", and tells the two sets of fields apart for a screen reader.
pub view AnchorFields(which: Str, anchor: Anchor, own: Block, on.change: Anchor) {
  <label class="field">
    "Event"
    <select
      aria-label="{which} event"
      value={anchor.event}
      on.change={on.change(Anchor { ..anchor, event: value })}
    >
      for choice in Event.all { <option value={choice.name}>{choice.label}</option> }
    </select>
  </label>
  if anchor.event.has_block {
    <label class="field">
      "Block"
      <select
        aria-label="{which} block"
        value={anchor.block.map(id => "{id}") else "own"}
        on.change={on.change(Anchor { ..anchor, block: value.to_int() })}
      >
        <option value="own">"This block"</option>
        for other in editor.current.blocks {
          if other.id != own.id {
            <option value="{other.id}">{other.content.title()}</option>
          }
        }
      </select>
    </label>
  }
  if anchor.event.has_line {
    <PercentField
      label="{which} line"
      percent={anchor.line}
      on.change={on.change(Anchor { ..anchor, line: value })}
    />
  }
  <LengthField
    label="{which} offset"
    length={anchor.offset}
    least={-max_amount}
    on.change={on.change(Anchor { ..anchor, offset: value })}
  />
  <p class="hint sentence">{describe_anchor(anchor, own, editor.current)}</p>
}
