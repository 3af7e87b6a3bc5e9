// Saves a story to a file, with its photos, and opens one.
import browser
import json { Json }
import widgets/toasts
import ../rules/story { Story }
import ./editor
import ./photos
import ./transport

data StoryFile { story: Story, photos: Map<Text, Text> = Map() }
StoryFile is Json { is_saved = true }

pub fn save() {
  (used, missing) = photos.used_in(editor.current)
  contents = StoryFile { story: editor.current, photos: used }
  Files.download(File([json.encode(contents)], "story.json"))
  if missing.size > 0 {
    toasts.show(
      "The story was saved without {missing.size} of its photos, which this browser hasn't loaded.",
      kind: :error,
      duration: 0s,
    )
  }
}

pub action open(file: File) {
  queue if running

  text = await Files.read_text(file) else ""
  if json.try_decode<StoryFile>(text) is some(contents) and contents.story.has_sound_ids() {
    photos.add_missing(contents.photos)
    switch_to(contents.story)
  } else {
    toasts.show("That isn't a story that was saved from this page.", kind: :error)
  }
}

pub fn switch_to(other: Story) {
  if other != editor.current { toasts.show("Undo brings back the story that you had.") }
  editor.make(:open(other))
  editor.select(none)
  transport.seek(transport.lead, 0)
}
