import icons { Icon }
import uploads
import widgets/dialog
import widgets/menus
import ../rules/sample
import ../rules/story { Story }
import ../state/editor
import ../state/story_files

// This is a popover and not a menu, since a menu can't hold a file's button.
pub view StoryMenu() {
  <menus.Popover class="ghost" popup_label="Story">
    view label() { "Story"<Icon name={icons.chevron_down}/> }
    <div class="choices">
      <button class="ghost choice" on.click={start(Story { ..editor.current, blocks: [] })}>
        <Icon name={icons.file_plus}/>"Start an empty story"
      </button>
      <button class="ghost choice" on.click={start(sample.lighthouse())}>
        <Icon name={icons.book_open}/>"Load the sample"
      </button>
      <uploads.FileButton
        class="ghost choice"
        accept=".json"
        multiple={false}
        on.files={open(value)}
      >
        <Icon name={icons.folder_open}/>"Open a file…"
      </uploads.FileButton>
      <button class="ghost choice" on.click={save()}>
        <Icon name={icons.save}/>"Save to a file"
      </button>
    </div>
  </menus.Popover>
  if story_files.is_asking { <ReplaceQuestion/> }
}

view ReplaceQuestion() {
  <dialog.AlertDialog
    class="question"
    aria-label="Replace this story?"
    on.close={story_files.decline_offer()}
  >
    <h2>"Replace this story?"</h2>
    <p>"Undo can bring it back until you reload or leave. To keep it, save it to a file first."</p>
    <footer>
      <button autofocus on.click={story_files.decline_offer()}>"Cancel"</button>
      <button on.click={story_files.save()}>"Save to a file"</button>
      <button class="danger" on.click={story_files.accept_offer()}>"Replace"</button>
    </footer>
  </dialog.AlertDialog>
}

fn start(other: Story) {
  menus.close_popover()
  story_files.offer(other)
}

fn open(files: [File]) {
  menus.close_popover()
  for file in files { story_files.open(file) }
}

fn save() {
  menus.close_popover()
  story_files.save()
}
