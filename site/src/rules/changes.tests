import json
import ./fixtures { fade, space }
import ./previews { previews_of }
import ./screens { px }
import ./story { Anchor, max_id }

const at_first_block = Anchor { event: :pin_ends, block: 1 }
const follower = fade(7, at_first_block, :at(at_first_block))

fn after(changes: [Change]) -> Story {
  var story = Story {
    blocks: [space(1, 10), Block { ..space(2, 20), effects: [follower] }, space(3, 30)],
  }

  for change in changes { story = change.applied_to(story) }
  story
}

expect after([:add_block(:space(px(5)), 1)]).ids() == [1, 8, 2, 7, 3]
expect after([:add_block(:space(px(5)), none)]).ids() == [1, 2, 7, 3, 8]
expect after([:duplicate_block(2)]).ids() == [1, 2, 7, 8, 9, 3]
expect after([:move_block(3, 1)]).ids() == [3, 1, 2, 7]
expect after([:move_block(1, none)]).ids() == [2, 7, 3, 1]
expect after([:remove_effect(7), :set_effect(follower)]).ids() == [1, 2, 3]

test "an effect follows its own block once its anchor's has gone" {
  own = Anchor { event: :pin_ends }
  expect after([:remove_block(1)]).effect(7) == fade(7, own, :at(own))
  expect after([:remove_block(3)]).effect(7) == follower
}

fn marked_ids(story: Story) -> List<Int> {
  story.blocks.filter(block => block.is_intended).map(block => block.id)
}

test "a mark stays through edits and moves, and a duplicate has it too" {
  edited = after([
    :set_intended(2, true),
    :set_content(2, :space(px(5))),
    :set_pin(2, Pin { distance: px(5) }),
    :add_effect(2, follower),
    :remove_effect(7),
    :move_block(2, 1),
    :duplicate_block(2),
  ])

  expect edited.ids() == [2, 8, 9, 10, 1, 3] and marked_ids(edited) == [2, 9]
}

test "a new block doesn't get the mark of a deleted one whose id it takes" {
  edited = after([
    :remove_effect(7),
    :set_intended(3, true),
    :remove_block(3),
    :add_block(:space(px(5)), none),
  ])

  expect edited.ids() == [1, 2, 3] and marked_ids(edited).is_empty()
}

test "a story from before there were marks has none" {
  older = `{"blocks":[{"id":1,"content":{"space":{"amount":5,"unit":"px"}},"effects":[]}]}`
  expect Story.read(older)?.block(1)?.is_intended == false
}

type Step = add | duplicate | move | remove | animate | mark
type SmallId = Int where 1 <= it <= 10

fn change_for(step: Step, id: Int, other: Int) -> Change {
  match step {
    :add => :add_block(:space(px(5)), id)
    :duplicate => :duplicate_block(id)
    :move => :move_block(id, other)
    :remove => :remove_block(id)
    :animate => :add_effect(id, follower)
    :mark => :set_intended(id, other % 2 == 0)
  }
}

test "no id is ever used twice" (steps: List<(Step, SmallId, SmallId)>) {
  changes = steps.map(((step, id, other)) => change_for(step, id, other))
  ids = after(changes).ids()
  expect Set.of(ids).size == ids.size
  expect previews_of(after(changes)).size == 3
}

test "a story with the highest id is still read after a block is added" {
  opened =
    Story.read(json.encode(Story { blocks: [space(1_000_000_000, 5)] })) else panic("it opens")
  changed = Change.add_block(:space(px(5)), none).applied_to(opened)
  expect Story.read(json.encode(changed)) == changed
}

test "whatever is done to a story, it's read back as it was saved" (
  steps: List<(Step, SmallId, SmallId)>,
  spare_ids: SmallId?,
) {
  last_id = spare_ids.map(spare => max_id + 1 - spare) else 8
  var edited = after([])
  edited.blocks.push(space(last_id, 5))
  for (step, id, other) in steps {
    edited = change_for(step, id, other).applied_to(edited)
    expect Story.read(json.encode(edited)) == edited
  }
}

test "an anchor whose block is missing from a file doesn't latch on to a new block" {
  lost = fade(2, Anchor { event: :top_reaches, block: 3 }, :after(px(500)))
  file = json.encode(Story { blocks: [Block { ..space(1, 2000), effects: [lost] }] })
  opened = Story.read(file) else panic("it opens")
  changed = Change.add_block(:space(px(5)), none).applied_to(opened)
  expect previews_of(changed)[0].layout.effect(2)?.range
    == previews_of(opened)[0].layout.effect(2)?.range
}

test "once a story is read, its anchors only ever name its blocks" (
  start: SmallId,
  end: SmallId,
  steps: List<(Step, SmallId, SmallId)>,
) {
  anchored =
    fade(7, Anchor { ..at_first_block, block: start }, :at(Anchor { ..at_first_block, block: end }))
  var edited = Story.read(json.encode(after([:set_effect(anchored)]))) else panic("it opens")
  expect named_blocks(edited) == [Int(start), end].filter(id => id <= 3)
  for (step, id, other) in steps {
    edited = change_for(step, id, other).applied_to(edited)
    expect named_blocks(edited).all(named => edited.block(named) is not none)
  }
}

fn named_blocks(story: Story) -> List<Int> {
  var named = List<Int>()
  for effect in story.blocks.flat_map(block => block.effects) {
    if effect.start.block is some(id) { named.push(id) }
    if effect.end is :at(anchor) and anchor.block is some(id) { named.push(id) }
  }

  named
}

test "taking the marks off gives the story that the same edits make without them" (
  steps: List<(Step, SmallId, SmallId)>,
) {
  changes = steps.map(((step, id, other)) => change_for(step, id, other))
  unmarking = marked_ids(after(changes)).map(id => Change.set_intended(id, false))
  expect after(changes + unmarking) == after(changes.filter(it => it is not :set_intended(_, _)))
}
