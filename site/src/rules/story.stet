// A story as its designer describes it. Nothing here depends on a screen's size.
import json { Json }
import unicode
import ./look { Easing, Percent }
import ./screens { Length, Screens }
import ./sizes { Sizes, usual_sizes }
import ./stacking { Edge }
import ./track { Track }
import ./typeset { Style }

pub data Story {
  blocks: List<Block> = [],
  screens: Screens = Screens {},
  sizes: Sizes = usual_sizes,
}

pub Story is Json

// A block `is_intended` if its designer has said that whatever is found about it is her design.
pub data Block {
  key id: Int,
  content: Content,
  pin: Pin? = none,
  effects: List<Effect> = [],
  is_intended: Bool = false,
}

pub type Distance = Length where it.amount >= 0

pub type Content = words(Words) | picture(Picture) | space(Distance)

pub data Words { text: Text, style: Style }

pub data Picture { name: Text, source: Source, shape: Shape = :wide }

// A photo is kept apart from the story, under its key.
pub type Source = scene(Scene) | photo(key: Text)

// The drawings that come with the page.
pub table Scene | label: Str {
  lighthouse    | "Lighthouse"
  storm         | "Storm"
  dawn          | "Dawn"
}

pub table Shape | label: Str {
  wide          | "Wide"
  square        | "Square"
  tall          | "Tall"
  full          | "Full screen"
}

// The block stands still for `distance` of scrolling, once its `edge` meets the screen's.
pub data Pin { edge: Edge = :middle, distance: Distance }

pub data Effect {
  key id: Int,
  name: Text,
  start: Anchor,
  end: Ending,
  track: Track,
  easing: Easing = :ease_out,
}

pub table Event  | label: Str              | has_block: Bool | has_line: Bool {
  top_reaches    | "Top reaches a line"    | true            | true
  middle_reaches | "Middle reaches a line" | true            | true
  bottom_reaches | "Bottom reaches a line" | true            | true
  pin_starts     | "Pin starts"            | true            | false
  pin_ends       | "Pin ends"              | true            | false
  page_top       | "Page is at its top"    | false           | false
  page_bottom    | "Page is at its bottom" | false           | false
}

// A moment in the scroll. The event happens to `block`, or to the effect's own block if that's
// none. `line` is how far down the screen an edge has to come.
pub data Anchor { event: Event, block: Int? = none, line: Percent = 50, offset: Length = Length {} }

pub type Ending = at(Anchor) | after(Distance)

pub fn Story.block(self, id: Int) -> edit Block? { @blocks.first_where(block => block.id == id) }

// The block that has this effect.
pub fn Story.owner(self, effect_id: Int) -> edit Block? {
  @blocks.first_where(block => block.effects.any(effect => effect.id == effect_id))
}

pub fn Story.effect(self, id: Int) -> edit Effect? {
  (try @owner(id)).effects.first_where(effect => effect.id == id)
}

// Blocks and effects share one series of ids.
pub fn Story.ids(self) -> List<Int> {
  @blocks.flat_map(block => [block.id] + block.effects.map(effect => effect.id))
}

pub fn Story.next_id(self) -> Int {
  claim not @ids().has(result) and 0 < result <= max_id

  used = @ids()
  highest = used.max() else 0
  if 0 <= highest < max_id { return highest + 1 }

  for id in 1..=max_id {
    if not used.has(id) { return id }
  }

  panic("no story has a billion parts")
}

// Only a file that was edited by hand comes near this.
pub const max_id = 1_000_000_000

// Reading JSON checks each part of a story by its type. This checks what no one part can.
pub fn Story.has_sound_ids(self) -> Bool {
  ids = @ids()
  Set.of(ids).size == ids.size and ids.all(id => 0 < id <= max_id)
}

pub fn Story.read(text: Str) -> Story? {
  var found = try json.try_decode<Story>(text)
  found.release_lost_anchors()
  if found.has_sound_ids() { found } else { none }
}

// An effect that's anchored to a missing block follows its own from now on. Otherwise it would
// latch on to the next block that's given that id.
pub fn Story.release_lost_anchors(edit self) {
  present = @blocks.map(block => block.id)
  for edit block in @blocks {
    for edit effect in block.effects {
      release_if_lost(edit effect.start, present)
      if edit effect.end is :at(anchor) { release_if_lost(edit anchor, present) }
    }
  }
}

fn release_if_lost(edit anchor: Anchor, present: [Int]) {
  if anchor.block is some(id) and not present.has(id) { anchor.block = none }
}

const title_letters = 32

// What a block is called in lists and reports.
pub fn Content.title(self) -> Text {
  match self {
    :words(words) => shortened(words.text, "Empty text")
    :picture(picture) => shortened(picture.name, "Picture")
    :space(_) => "Space"
  }
}

pub fn Effect.title(self) -> Text { shortened(@name, "Effect") }

fn shortened(text: Str, if_blank: Str) -> Text {
  if text.is_blank() { return if_blank }

  all = text.words().list().join(" ")
  title = unicode.first_graphemes(all, title_letters)
  if title.size < all.size { "{title.trim()}…" } else { all }
}
