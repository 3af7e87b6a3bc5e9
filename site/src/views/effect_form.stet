import icons { Icon }
import ./keyframe_form { KeyframeFields }
import ../rules/findings { is_troubled }
import ../rules/look { Easing }
import ../rules/presets { reaching }
import ../rules/screens { vh }
import ../rules/story { Block, Effect, Ending }
import ../state/editor
import ./anchor_form { AnchorFields }
import ./controls { LengthField }

pub view EffectForm(block: Block, effect: Effect) {
  fn set(changed: Effect, control: Str = "") { editor.make(:set_effect(changed), control: control) }

  <section>
    <header>
      <input
        aria-label="Effect name"
        value={effect.name}
        on.input={set(Effect { ..effect, name: value }, control: "name")}
      />
      <button
        class="ghost icon small"
        aria-label="Delete effect"
        data-tip="Delete"
        on.click={editor.remove_selected()}
      >
        <Icon name={icons.trash}/>
      </button>
    </header>
    <Ranges id={effect.id}/>
  </section>
  <section>
    <KeyframeFields effect={effect}/>
    <label class="field">
      "Easing"
      <select value={effect.easing} on.change={set(Effect { ..effect, easing: value })}>
        for easing in Easing.all { <option value={easing.name}>{easing.label}</option> }
      </select>
    </label>
  </section>
  <section>
    <h2>"Starts"</h2>
    <AnchorFields
      which="Start"
      anchor={effect.start}
      own={block}
      on.change={set(Effect { ..effect, start: value }, control: "start")}
    />
  </section>
  <EndFields
    end={effect.end}
    own={block}
    on.change={set(Effect { ..effect, end: value }, control: "end")}
  />
}

// Where the effect's anchors fall on each screen.
view Ranges(id: Int) {
  <dl class="ranges">
    for preview in editor.previews {
      timed = preview.layout.effect(id) else continue
      <div class.troubled={is_troubled(:effect(id), preview.check.to_mend)}>
        <dt>{preview.device.label}</dt>
        <dd>"{timed.range.start.with_commas()} → {timed.range.end.with_commas()}"</dd>
      </div>
    }
  </dl>
}

view EndFields(end: Ending, own: Block, on.change: Ending) {
  <section>
    <header>
      <h2>"Ends"</h2>
      <div class="segmented">
        <button
          class="small"
          aria-pressed={end is :at(_)}
          on.click={if end is :after(_) { on.change(:at(reaching(:middle_reaches, 50))) }}
        >
          "At an event"
        </button>
        <button
          class="small"
          aria-pressed={end is :after(_)}
          on.click={if end is :at(_) { on.change(:after(vh(50))) }}
        >
          "After a distance"
        </button>
      </div>
    </header>
    match end {
      :at(anchor) => <AnchorFields
        which="End"
        anchor={anchor}
        own={own}
        on.change={on.change(:at(value))}
      />
      :after(distance) => <LengthField
        label="Distance"
        length={distance}
        on.change={on.change(:after(value))}
      />
    }
  </section>
}
