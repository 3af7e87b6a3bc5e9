import icons { Icon }
import ../rules/presets { Preset }
import ../rules/screens { vh }
import ../rules/stacking { Edge }
import ../rules/story { Block, Pin }
import ../state/editor
import ../state/navigation
import ./content_form { ContentFields }
import ./controls { LengthField }

pub view BlockForm(block: Block) {
  <section>
    <header>
      <h2>"Block"</h2>
      <button
        class="ghost icon small"
        aria-label="Duplicate block"
        data-tip="Duplicate"
        on.click={navigation.add(:duplicate_block(block.id))}
      >
        <Icon name={icons.copy_plus}/>
      </button>
      <button
        class="ghost icon small"
        aria-label="Delete block"
        data-tip="Delete"
        on.click={editor.remove_selected()}
      >
        <Icon name={icons.trash}/>
      </button>
    </header>
    <ContentFields id={block.id} content={block.content}/>
  </section>
  <PinFields id={block.id} pin={block.pin}/>
  <section>
    <label>
      <input
        id="as-intended"
        type="checkbox"
        role="switch"
        checked={block.is_intended}
        on.change={editor.make(:set_intended(block.id, checked))}
      />
      "As intended"
    </label>
    <p class="hint">"Sets aside the problems of this block, its pin and its effects."</p>
  </section>
  <section>
    <h2>"Add an effect"</h2>
    <div class="presets">
      for preset in Preset.all {
        <button
          class="small"
          aria-label="Add {preset.label}"
          on.click={navigation.add(:add_effect(block.id, preset.effect(editor.current.next_id())))}
        >
          {preset.label}
        </button>
      }
    </div>
  </section>
}

view PinFields(id: Int, pin: Pin?) {
  <section>
    <label>
      <input
        type="checkbox"
        role="switch"
        checked={pin is not none}
        on.change={editor.make(:set_pin(id, if checked { Pin { distance: vh(50) } } else { none }))}
      />
      "Pin in place"
    </label>
    if pin is some(held) {
      <label class="field">
        "Hold at"
        <select
          value={held.edge}
          on.change={editor.make(:set_pin(id, Pin { ..held, edge: value }))}
        >
          for edge in Edge.all {
            <option value={edge.name}>"The {edge.name} of the screen"</option>
          }
        </select>
      </label>
      <LengthField
        label="Hold for"
        length={held.distance}
        on.change={editor.make(:set_pin(id, Pin { ..held, distance: value }), control: "pin")}
      />
      <p class="hint">"Later blocks move down by this much. 100 vh is one screen's height."</p>
    }
  </section>
}
