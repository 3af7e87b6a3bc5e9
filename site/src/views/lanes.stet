// A block's rows in the timeline: one for itself, and one for each of its effects.
import icons { Icon }
import ../state/navigation
import ../rules/axis { Axis }
import ../rules/findings { Subject, is_troubled }
import ../rules/layout { Layout, Placed }
import ../rules/passages { passage }
import ../rules/previews { Preview }
import ../rules/story { Content }
import ../rules/visibility { visible_spans }
import ../state/editor
import ./effect_bar { EffectBar }
import ./numbers { place_on, ratio, span_text }

pub view BlockRows(placed: Placed, preview: Preview, axis: Axis) {
  live is_intended = editor.current.block(placed.id)?.is_intended == true

  <div class="rows" data-rows={placed.id}>
    <Row subject={:block(placed.id)} preview={preview}>
      view name() {
        <ContentIcon content={placed.content}/><span>{placed.content.title()}</span>
        if @is_intended {
          <i class="intended" role="img" aria-label="marked as intended">
            <Icon name={icons.check}/>
          </i>
        }
      }
      <BlockBars placed={placed} page={preview.layout} axis={axis}/>
    </Row>
    for timed in placed.effects key timed.effect.id {
      <Row subject={:effect(timed.effect.id)} preview={preview}>
        view name() { <span>{timed.effect.title()}</span> }
        <EffectBar timed={timed} preview={preview} axis={axis}/>
      </Row>
    }
  </div>
}

view Row(subject: Subject, preview: Preview, name: view(), children: view()) {
  live is_selected = editor.selection == subject

  <div
    id="row-{subject.id()}"
    class="track"
    class.selected={@is_selected}
    class.nested={subject is :effect(_)}
  >
    <button class="plain name" aria-current={@is_selected} on.click={navigation.inspect(subject)}>
      name()
      if is_troubled(subject, preview.check.to_mend) {
        <i class="flag" role="img" aria-label="has a problem">
          <Icon name={icons.triangle_alert}/>
        </i>
      }
    </button>
    <div class="lane">children()</div>
  </div>
}

view ContentIcon(content: Content) {
  match content {
    :words(_) => <Icon name={icons.pilcrow}/>
    :picture(_) => <Icon name={icons.image}/>
    :space(_) => <Icon name={icons.move_vertical}/>
  }
}

table Bar | label: Str {
  passage | "On screen"
  visible | "Fully visible"
  pin     | "Pinned"
}

view BlockBars(placed: Placed, page: Layout, axis: Axis) {
  live on_screen = passage(page, placed)
  live spans = visible_spans(page, placed)

  // Tab stops at the selected block's bars to show their tooltips, and skips all the others'.
  live tab_stop: Int? = if editor.selection == Subject.block(placed.id) { 0 } else { none }

  <Stretch
    bar={:passage}
    start={@on_screen.start}
    end={@on_screen.end}
    axis={axis}
    tabindex={@tab_stop}
  />
  for i, span in @spans key i {
    <Stretch bar={:visible} start={span.start} end={span.end} axis={axis} tabindex={@tab_stop}/>
  }
  if placed.slot.pin_distance > 0 {
    <Stretch
      bar={:pin}
      start={placed.slot.pin_start}
      end={placed.slot.pin_end()}
      axis={axis}
      tabindex={@tab_stop}
    />
  }
}

view Stretch(bar: Bar, start: Int, end: Int, axis: Axis, ...div) {
  live description = "{bar.label} from {span_text(start, end)}"

  <div
    class="stretch bar-{bar.name}"
    role="img"
    aria-label={@description}
    data-tip={@description}
    style.left="{place_on(axis, start)}%"
    style.width="{ratio(100 * (end - start), axis.length())}%"
    ...
  ></div>
}
