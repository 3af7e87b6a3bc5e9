import ./findings { Subject }
import ./fixtures { paragraph, space }
import ./previews { previews_of }

test "the sample works on a desktop, and not on the smaller screens" {
  subjects = previews_of(lighthouse()).map(preview => preview.check.to_mend.map(it => it.subject))

  // The last block's fade never finishes, so its text is reported too.
  expect subjects[0] == [Subject.block(5), :block(8), :effect(18)]
  expect subjects[1] == [Subject.effect(16), :block(8), :effect(18)]
  expect subjects[2] == []
}

test "every preset works on every screen, in the middle of a page" {
  for preset in Preset.all {
    text = Block { ..paragraph(2, 3), effects: [preset.effect(9)] }
    previews = previews_of(Story { blocks: [space(1, 1200), text, space(3, 1200)] })
    expect previews.all(preview => preview.check.to_mend.is_empty())
  }
}
