import icons { Icon }
import widgets/menus
import ./commands { Help }
import ./story_menu { StoryMenu }
import ./export_dialog { ExportDialog }
import ../rules/screens { vh }
import ../rules/story { Content, Picture, Words }
import ../rules/typeset { Style }
import ../state/editor
import ../state/navigation

pub view Toolbar() {
  var is_exporting = false

  <header>
    <h1><Icon name={icons.gallery_vertical}/><span>"Scroll Story Timeline"</span></h1>
    <button
      class="ghost icon"
      aria-label="Undo"
      data-tip="Undo"
      disabled={not editor.can_undo}
      on.click={editor.step_back()}
    >
      <Icon name={icons.undo_2}/>
    </button>
    <button
      class="ghost icon"
      aria-label="Redo"
      data-tip="Redo"
      disabled={not editor.can_redo}
      on.click={editor.step_forward()}
    >
      <Icon name={icons.redo_2}/>
    </button>
    <Help/>
    <StoryMenu/>
    <AddMenu/>
    <button class="primary" on.click={@is_exporting = true}>"Export"</button>
  </header>
  if @is_exporting { <ExportDialog on.close={@is_exporting = false}/> }
}

table placeholder(style: Style) -> Str {
  :heading   => "A new heading"
  :paragraph => "Tell the next part of the story here."
  :quote     => "“Something worth stopping for.”"
}

view AddMenu() {
  <menus.Menu>
    view label() { <Icon name={icons.plus}/>"Add block" }
    for kind in Style.all {
      <menus.MenuItem on.click={add(:words(Words { text: placeholder(kind), style: kind }))}>
        {kind.label}
      </menus.MenuItem>
    }
    <menus.MenuItem
      on.click={add(:picture(Picture { name: "A new picture", source: :scene(:dawn) }))}
    >
      "Picture"
    </menus.MenuItem>
    <menus.MenuItem on.click={add(:space(vh(50)))}>"Empty space"</menus.MenuItem>
  </menus.Menu>
}

fn add(content: Content) {
  navigation.add(:add_block(content, editor.selected_block?.id))
}
