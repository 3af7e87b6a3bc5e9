// What the downloaded page's script is told about each block, so that it can lay it out at any
// size.
import json { Json }
import ../rules/fonts { characters_of }
import ../rules/story { Block, Content, Distance, Effect, Pin, Shape, Words }
import ../rules/typeset

data ScriptBlock { id: Int, content: ScriptContent, pin: Pin?, effects: List<Effect> }
ScriptBlock is Json

type ScriptContent = words(ScriptText) | picture(Shape) | space(Distance)

// Text as the characters of its words, with its style's numbers, and the width of each character.
data ScriptText {
  passages: List<List<List<Text>>>,
  widths: Map<Text, Int>,
  small: Int,
  large: Int,
  leading: Int,
  measure: Int,
  is_centered: Bool,
}

pub fn describe_blocks(blocks: [Block]) -> Text {
  json.encode(blocks.map(block => ScriptBlock {
    id: block.id,
    content: content_of(block.content),
    pin: block.pin,
    effects: block.effects,
  }))
}

fn content_of(content: Content) -> ScriptContent {
  match content {
    :words(words) => :words(text_of(words))
    :picture(picture) => :picture(picture.shape)
    :space(height) => :space(height)
  }
}

fn text_of(words: Words) -> ScriptText {
  style = words.style
  passages = typeset.passages_of(words.text)
    .map(passage => passage.words().list().map(word => characters_of(word).map(it => Text(it))))

  var widths = Map<Text, Int>()
  widths[" "] = style.font.width_of(" ")
  for passage in passages {
    for word in passage {
      for character in word { widths[character] = style.font.character_width(character) }
    }
  }

  ScriptText {
    passages,
    widths,
    small: style.small,
    large: style.large,
    leading: style.leading,
    measure: style.measure,
    is_centered: style.is_centered(),
  }
}
