import ../rules/changes { Change }
import ../rules/checks { nearest_preview }
import ../rules/findings { Problem, Subject }
import ../rules/passages { centering_scroll }
import ../rules/screens { Device, Screen }
import ../rules/showing { scroll_to_break }
import ../rules/typeset { line_of }
import ./editor
import ./transport

pub table Panel | label: Str {
  problems      | "Problems"
  inspector     | "Edit"
}

pub var panel = Panel.problems

pub fn open(chosen: Panel) { @panel = chosen }

pub fn inspect(subject: Subject) {
  @panel = :inspector
  go_to(subject)
}

// The same, but the previews stay where they are.
pub fn inspect_in_place(subject: Subject) {
  @panel = :inspector
  editor.select(subject)
  Window.scroll_into_view("row-{subject.id()}")
}

// Selects a keyframe, and scrolls to it so that changes to it can be seen.
pub fn inspect_keyframe(effect: Int, index: Size) {
  @panel = :inspector
  editor.select(:effect(effect), keyframe: index)
  show_keyframe(effect, index)
}

pub fn show_keyframe(effect: Int, index: Size) {
  timed = transport.page.effect(effect) else return
  keyframe = timed.effect.track.keyframes.get(index) else return
  transport.seek(transport.lead, timed.range.at(keyframe.at))
}

// Makes a change that adds a block or an effect, and opens what it added.
pub fn add(change: Change) {
  id = editor.current.next_id()
  editor.make(change)
  inspect(if change is :add_effect(_, _) { :effect(id) } else { :block(id) })
}

pub fn show_problem(subject: Subject, device: Device, problem: Problem) {
  transport.follow(device)
  go_to(subject)
  if problem is :unfinished(_) | :stuck(_) {
    transport.seek(device, editor.previews[Int(device)].layout.max_scroll)
  } else if problem is :word_cut(word) {
    show_cut(subject.id(), device, word)
  }
}

fn show_cut(id: Int, device: Device, word: Str) {
  page = editor.previews[Int(device)].layout
  placed = page.block(id) else return
  :words(words) = placed.content else return
  line = line_of(word, words.text, words.style, page.screen)
  transport.seek(device, scroll_to_break(page, placed, line))
}

pub fn show_problem_at(subject: Subject, size: Screen, problem: Problem) {
  device = nearest_preview(editor.current.screens, size)
  editor.make(:set_screen(device, size))
  show_problem(subject, device, problem)
}

// Selects a block or an effect, and brings it into view in the previews and the timeline.
pub fn go_to(subject: Subject) {
  editor.select(subject)
  Window.scroll_into_view("row-{subject.id()}")
  if best_scroll(subject) is some(scroll) { transport.seek(transport.lead, scroll) }
}

fn best_scroll(subject: Subject) -> Int? {
  page = transport.page
  match subject {
    :block(id) => centering_scroll(page, try page.block(id))
    :effect(id) => (try page.effect(id)).range.at(50)
  }
}
