// A button that opens the list of sizes to check, for adding and removing them.
import icons { Icon }
import widgets/combobox { MultiSelect, Option }
import widgets/menus
import ../rules/screens { Screen, max_side, min_side }
import ../rules/sizes { Refusal, max_sizes, read_sizes, usual_sizes }
import ../state/editor

pub view SizeList() {
  <menus.Popover class="ghost small" popup_label="Sizes to check">
    view label() { "Edit sizes"<Icon name={icons.chevron_down}/> }
    <div class="size-list"><Chips/></div>
  </menus.Popover>
}

view Chips() {
  var typed = ""
  var refusal: Refusal? = none
  live listed = editor.current.sizes

  fn choose(chosen: [Option]) {
    (wanted, refused) = read_sizes(chosen.map(option => option.value))
    @refusal = refused

    // A size that's corrected to something that's refused stays as it was.
    if refused is none or wanted.size > @listed.size { editor.make(:set_sizes(wanted)) }
  }

  <label for="sizes">"Sizes to check ({@listed.size} of {max_sizes})"</label>
  <MultiSelect
    id="sizes"
    placeholder="Add a size"
    allows_custom
    chosen={@listed.map(option_for)}
    options={usual_sizes.map(option_for).filter(option => option.label.starts_with(@typed))}
    on.search={@typed = value}
    on.change={choose(value)}
  />
  <p role="status" class={if @refusal is none { "muted" } else { "danger" }}>
    {advice(@refusal)}
  </p>
}

fn option_for(size: Screen) -> Option { Option { value: size.label(), label: size.label() } }

fn advice(refusal: Refusal?) -> Text {
  match refusal {
    none => "Type a width and a height, such as 412 x 915, and press Enter."
    some(:not_a_size(entry)) => "“{entry}” wasn't added. Give a width and a height from {min_side} to {max_side}, such as 412 x 915."
    some(:repeated(size)) => "{size.label()} is already in the list."
    some(:too_many) => "The list holds {max_sizes} sizes. Remove one to add another."
  }
}
