// Edits whatever is selected.
import icons { Icon }
import ./effect_form { EffectForm }
import ../rules/findings { Subject }
import ../rules/reports { problems_of }
import ../state/editor
import ./block_form { BlockForm }
import ./problems { ProblemLines }

pub view Inspector() {
  if editor.selected_block is some(block) {
    <div class="inspector">
      if editor.selected_effect is some(effect) {
        <EffectForm block={block} effect={effect}/>
      } else {
        <BlockForm block={block}/>
      }
    </div>
    if editor.selection is some(subject) { <Warnings subject={subject}/> }
  } else {
    <div class="empty">
      <Icon name={icons.mouse_pointer_click}/>
      <p>"Pick a block or an effect in the timeline to edit it, or add a block."</p>
    </div>
  }
}

// These go below the form, so that no field moves as they come and go.
view Warnings(subject: Subject) {
  live lines = problems_of(subject, editor.checks)

  if not @lines.is_empty() {
    <div class="warnings"><ProblemLines subject={subject} lines={@lines}/></div>
  }
}
