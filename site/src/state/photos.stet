// The designer's own pictures, which are kept in the browser as data URLs.
import browser
import codec
import page
import storage
import ../rules/story { Source, Story }
import ./editor

// This is plenty for a preview, and keeps a story's file small.
const longest_side = 1400

live stored = storage.records<Text>("photos")

// Making a Url reads all of a photo, which is too slow for each scroll or edit. So that's only done
// when the open story's photos change.
live shown = keys_in(editor.current).sorted()

live addresses =
  Map.of(@shown.filter_map(key => (key, try Url.picture(try @stored.all.get(key)))), entry => entry)

fn keys_in(story: Story) -> List<Text> {
  story.blocks.filter_map(block => {
    :picture(picture) = block.content else return none
    :photo(key) = picture.source else return none
    key
  })
}

// Gives none for a photo that hasn't loaded yet, or that this browser doesn't have.
pub fn url_of(source: Source) -> Url? {
  match source {
    :scene(scene) => "/scenes/{scene.name}.svg"
    :photo(key) => @addresses.get(key)
  }
}

// Gives none if the browser can't read the file as a picture.
pub fn add(file: File) -> Source? {
  bytes = try await Files.read_bytes(file)
  bitmap = await window.create_image_bitmap(Blob([Uint8Array(bytes)])) catch _ { return none }
  key = page.uuid()
  @stored.set(key, await shrunk(bitmap) catch _ { return none })
  :photo(key)
}

fn shrunk(bitmap: ImageBitmap) -> Text {
  longest = max(longest_side, max(bitmap.width, bitmap.height))
  width = (bitmap.width * longest_side).ceil_div(longest)
  height = (bitmap.height * longest_side).ceil_div(longest)
  canvas = OffscreenCanvas(width, height)
  pen = canvas.get_context("2d") else panic("a new canvas has a 2D context")
  pen.draw_image(bitmap, 0, 0, width, height)

  // A browser that can't write WebP gives a PNG.
  blob = await canvas.convert_to_blob(type: "image/webp", quality: 0.85)
  "data:{blob.type};base64,{codec.base64((await blob.array_buffer()).list())}"
}

// The photos that a story shows, by their keys, and the keys of those that aren't here.
pub fn used_in(story: Story) -> (Map<Text, Text>, Set<Text>) {
  var used = Map<Text, Text>(), missing = Set<Text>()
  for key in keys_in(story) {
    if @stored.all.get(key) is some(photo) { used[key] = photo } else { missing.add(key) }
  }

  (used, missing)
}

pub fn add_missing(photos: Map<Text, Text>) {
  for key, photo in photos {
    if not @stored.all.has(key) { @stored.set(key, photo) }
  }
}
