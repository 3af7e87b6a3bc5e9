// Marks the selection in a preview: an outline round its block, and its anchors' lines.
import ../rules/layout { Layout }
import ../rules/story { Anchor }
import ../state/editor
import ./numbers { ratio }

pub view Guides(page: Layout, scroll: Int) {
  // The outline ignores the block's effects, so it shows where a hidden block is.
  if editor.selected_block is some(block) and page.block(block.id) is some(placed) {
    <div
      class="outline"
      style.left="{ratio(100 * placed.extent.left, page.screen.width)}%"
      style.width="{ratio(100 * placed.extent.width, page.screen.width)}%"
      style.top="{ratio(100 * placed.slot.top_at(scroll), page.screen.height)}%"
      style.height="{ratio(100 * placed.extent.height, page.screen.height)}%"
    ></div>
  }
  if editor.selected_effect is some(effect) {
    <Line label="start" anchor={effect.start}/>
    if effect.end is :at(anchor) { <Line label="end" anchor={anchor}/> }
  }
}

view Line(label: Literal, anchor: Anchor) {
  if anchor.event.has_line {
    <div class="guide guide-{label}" class.low={anchor.line > 50} style.top="{anchor.line}%">
      <span>{label}</span>
    </div>
  }
}
