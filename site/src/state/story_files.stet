// Saves a story to a file, with its photos, and replaces it with another.
import browser
import json { Json }
import widgets/toasts
import ../rules/sample
import ../rules/story { Story }
import ./editor
import ./photos
import ./transport

data StoryFile { story: Story, photos: Map<Text, Text> = Map() }
StoryFile is Json { is_saved = true }

// What will replace the open story, if its designer agrees.
var offered: StoryFile? = none
pub live is_asking = @offered is not none

pub fn save() {
  (used, missing) = photos.used_in(editor.current)
  contents = StoryFile { story: editor.current, photos: used }
  Files.download(File([json.encode(contents)], "story.json"))
  if missing.size > 0 {
    toasts.show(
      "The story was saved without {missing.size} of its photos, which this browser hasn't loaded.",
      kind: :error,
      duration: 0s,
    )
  }
}

pub action open(file: File) {
  queue if running

  text = await Files.read_text(file) else ""
  if json.try_decode<StoryFile>(text) is some(contents) and contents.story.has_sound_ids() {
    offer(contents.story, with_photos: contents.photos)
  } else {
    toasts.show("That isn't a story that was saved from this page.", kind: :error)
  }
}

// Opens the other story at once if no work would be lost, and otherwise asks first.
pub fn offer(take other: Story, with_photos: Map<Text, Text> = Map()) {
  other.release_lost_anchors()
  editor.catch_up()
  old_story = editor.settled
  is_safe = old_story.blocks.is_empty() or old_story == sample.lighthouse() or old_story == other
  @offered = StoryFile { story: other, photos: with_photos }
  if is_safe { accept_offer() }
}

pub fn decline_offer() { @offered = none }

pub fn accept_offer() {
  other = @offered.take() else return
  if other.story != editor.current { toasts.show("Undo brings back the story that you had.") }
  photos.add_missing(other.photos)
  editor.make(:open(other.story))
  editor.select(none)
  transport.seek(transport.lead, 0)
}
