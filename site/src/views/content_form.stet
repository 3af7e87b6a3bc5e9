// The fields for what's in a block.
import icons { Icon }
import uploads
import widgets/toasts
import ../state/photos
import ../rules/story { Content, Picture, Scene, Shape, Words }
import ../rules/typeset { Style }
import ../state/editor
import ./controls { LengthField }

pub view ContentFields(id: Int, content: Content) {
  match content {
    :words(words) => <WordsFields id={id} words={words}/>
    :picture(picture) => <PictureFields id={id} picture={picture}/>
    :space(height) => <LengthField
      label="Height"
      length={height}
      on.change={editor.make(:set_content(id, :space(value)), control: "height")}
    />
  }
}

view WordsFields(id: Int, words: Words) {
  fn set(changed: Words, control: Str = "") {
    editor.make(:set_content(id, :words(changed)), control: control)
  }

  <textarea
    aria-label="Text"
    value={words.text}
    on.input={set(Words { ..words, text: value }, control: "text")}
  ></textarea>
  <label class="field">
    "Style"
    <select value={words.style} on.change={set(Words { ..words, style: value })}>
      for kind in Style.all { <option value={kind.name}>{kind.label}</option> }
    </select>
  </label>
}

view PictureFields(id: Int, picture: Picture) {
  fn set(changed: Picture, control: Str = "") {
    editor.make(:set_content(id, :picture(changed)), control: control)
  }

  <label class="field">
    "Name"
    <input
      value={picture.name}
      on.input={set(Picture { ..picture, name: value }, control: "name")}
    />
  </label>
  <label class="field">
    "Shape"
    <select value={picture.shape} on.change={set(Picture { ..picture, shape: value })}>
      for shape in Shape.all { <option value={shape.name}>{shape.label}</option> }
    </select>
  </label>
  <div class="scenes">
    for scene in Scene.all {
      <button
        class="plain"
        aria-pressed={picture.source == :scene(scene)}
        on.click={set(Picture { ..picture, source: :scene(scene) })}
      >
        <img src="/scenes/{scene.name}.svg" alt={scene.label}/>
      </button>
    }
  </div>
  <uploads.DropZone class="empty drop" on.files={use_photo(id, value)}>
    <uploads.FileButton
      class="small"
      accept="image/*"
      multiple={false}
      on.files={use_photo(id, value)}
    >
      <Icon name={icons.image_up}/>"Use your own"
    </uploads.FileButton>
    <span class="hint">"or drop a picture here"</span>
  </uploads.DropZone>
}

action use_photo(id: Int, files: List<File>) {
  queue if running

  file = files.first() else return
  source = await photos.add(file) else return toasts.show(
    "That couldn't be read as a picture. Try a JPEG, a PNG or a WebP.",
    kind: :error,
  )

  // The block may have changed or gone while the file was being read.
  if editor.current.block(id)?.content is some(:picture(picture)) {
    editor.make(:set_content(id, :picture(Picture { ..picture, source })))
  }
}
