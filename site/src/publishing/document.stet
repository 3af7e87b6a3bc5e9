// A story as one HTML file, which holds all that it needs.
import markup
import ../rules/story { Block, Picture, Scene, Story }
import ./script { describe_blocks }

const styles: Html = embed "style.html"
const layout_script: Html = embed "layout.html"
const player_script: Html = embed "player.html"

// These end up in one document, so no two of them may use the same id for a gradient.
const lighthouse: Html = embed "../../public/scenes/lighthouse.svg"
const storm: Html = embed "../../public/scenes/storm.svg"
const dawn: Html = embed "../../public/scenes/dawn.svg"

table drawing_of(scene: Scene) -> Html {
  :lighthouse => lighthouse
  :storm      => storm
  :dawn       => dawn
}

// The titles of the blocks whose photos aren't there.
pub data MissingPhotos { blocks: List<Text> }

// `photos` has data URLs, by their keys.
pub fn to_page(story: Story, photos: Map<Text, Text>) -> Text {
  claim fails == any block in story.blocks { lacks_photo(block, photos) }

  lacking = story.blocks.filter(block => lacks_photo(block, photos))
  if not lacking.is_empty() {
    fail MissingPhotos { blocks: lacking.map(block => block.content.title()) }
  }

  first: read Block? = story.blocks.first_where(block => heading_in(block) is not none)
  title = if first is some(block) and heading_in(block) is some(text) { text } else { "Story" }
  slots = story.blocks.map(block => slot_for(block, block.id == first?.id, photos))
  page: Html = """
    <!doctype html>
    <meta charset="utf-8">
    <meta name="viewport" content="width=device-width, initial-scale=1">
    <title>{title}</title>
    <link rel="icon" href="data:,">
    {styles}
    <main>
    {slots}</main>
    <div class="ruler"></div>
    {markup.json_script("blocks", describe_blocks(story.blocks))}
    {layout_script}{player_script}
    """
  page.into_text()
}

// A story's file can give any text as a photo, such as an address, and only a picture will do.
fn lacks_photo(block: Block, photos: Map<Text, Text>) -> Bool {
  block.content is :picture(picture)
    and picture.source is :photo(key)
    and photo_at(key, photos) is none
}

fn photo_at(key: Str, photos: Map<Text, Text>) -> Url? { Url.picture(try photos.get(key)) }

fn heading_in(block: Block) -> Text? {
  :words(words) = block.content else return none
  if words.style != :heading or words.text.is_blank() { return none }
  words.text.words().list().join(" ")
}

fn slot_for(block: Block, is_title: Bool, photos: Map<Text, Text>) -> Html {
  element: Html = match block.content {
    :words(words) => match words.style {
      :heading if is_title => "<h1 class='heading'>{words.text.trim()}</h1>"
      :heading => "<h2 class='heading'>{words.text.trim()}</h2>"
      :paragraph => "<p class='paragraph'>{words.text.trim()}</p>"
      :quote => "<blockquote class='quote'>{words.text.trim()}</blockquote>"
    }
    :picture(picture) => image_of(picture, photos)
    :space(height) => match height.unit {
      :px => "<div class='space' style='--space: {height.amount}px'></div>"
      :vh => "<div class='space' style='--space: {height.amount}vh'></div>"
    }
  }

  "<div class='slot'>{element}</div>\n"
}

fn image_of(picture: Picture, photos: Map<Text, Text>) -> Html {
  (shape, name) = (picture.shape.name, picture.name)
  match picture.source {
    :scene(scene) => {
      drawing: Html = "<div aria-hidden='true'>{drawing_of(scene)}</div>"
      "<div class='{shape}' role='img' aria-label='{name}'>{drawing}</div>"
    }
    :photo(key) => {
      photo = photo_at(key, photos) else panic("a story with a missing photo is refused")
      "<img class='{shape}' alt='{name}' src='{photo}'>"
    }
  }
}
