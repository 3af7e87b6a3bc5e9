// Everything that a designer can do to a story.
import ./screens { Device, Screen }
import ./sizes { Sizes }
import ./story { Block, Content, Effect, Pin, Story }

pub type Change =
  | add_block(content: Content, after: Int?)  // With none, it goes last.
  | duplicate_block(id: Int)
  | move_block(id: Int, before: Int?)
  | remove_block(id: Int)
  | set_content(id: Int, content: Content)
  | set_pin(id: Int, pin: Pin?)
  | set_intended(id: Int, is_intended: Bool)
  | add_effect(block: Int, effect: Effect)
  | set_effect(Effect)
  | remove_effect(id: Int)
  | set_screen(Device, Screen)
  | set_sizes(Sizes)
  | open(Story)

// Whatever is added gets the story's `next_id`. A change to something that has gone does nothing.
pub fn Change.applied_to(self, take story: Story) -> Story {
  new_id = story.next_id()
  match self {
    :add_block(content, after) => insert_after(edit story, after, Block { id: new_id, content })
    :duplicate_block(id) => duplicate_block(edit story, id)
    :move_block(id, before) => move_block(edit story, id, before)
    :remove_block(id) => story.blocks.retain(block => block.id != id)
    :set_content(id, content) => if edit story.block(id) is some(block) { block.content = content }
    :set_pin(id, pin) => if edit story.block(id) is some(block) { block.pin = pin }
    :set_intended(id, is_intended) => if edit story.block(id) is some(block) {
      block.is_intended = is_intended
    }
    :add_effect(id, effect) => add_effect(edit story, id, effect)
    :set_effect(changed) => if edit story.effect(changed.id) is some(effect) { effect = changed }
    :remove_effect(id) => if edit story.owner(id) is some(block) {
      block.effects.retain(effect => effect.id != id)
    }
    :set_screen(device, screen) => story.screens.of(device) = screen
    :set_sizes(sizes) => story.sizes = sizes
    :open(other) => story = other
  }

  story.release_lost_anchors()
  story
}

fn index_of(story: Story, id: Int?) -> Size? { story.blocks.find_where(block => block.id == id) }

fn insert_after(edit story: Story, id: Int?, take block: Block) {
  index = index_of(story, id).map(found => found + 1) else story.blocks.size
  story.blocks.insert(index, block)
}

fn duplicate_block(edit story: Story, id: Int) {
  original = story.block(id) else return
  twin = story.next_id()
  insert_after(edit story, id, Block { ..original, id: twin, effects: [] })
  for effect in original.effects { add_effect(edit story, twin, effect) }
}

fn add_effect(edit story: Story, block_id: Int, effect: Effect) {
  id = story.next_id()
  if edit story.block(block_id) is some(block) { block.effects.push(Effect { ..effect, id }) }
}

fn move_block(edit story: Story, id: Int, before: Int?) {
  block = story.blocks.remove(index_of(story, id) else return)
  story.blocks.insert(index_of(story, before) else story.blocks.size, block)
}
