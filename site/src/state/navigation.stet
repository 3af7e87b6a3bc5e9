import ../rules/findings { Subject }
import ../rules/visibility { centering_scroll }
import ./editor
import ./transport

// Selects a block or an effect, and brings it into view in the previews and the timeline.
pub fn go_to(subject: Subject) {
  editor.select(subject)
  Window.scroll_into_view("row-{subject.id()}")
  if best_scroll(subject) is some(scroll) { transport.seek(transport.lead, scroll) }
}

fn best_scroll(subject: Subject) -> Int? {
  page = editor.outcomes[Int(transport.lead)].layout
  match subject {
    :block(id) => centering_scroll(page, try page.block(id))
    :effect(id) => (try page.effect(id)).range.at(50)
  }
}
