// A preview's size, which opens a panel for changing it.
import icons { Icon }
import widgets/menus
import ../rules/screens { Device, Screen, max_side, min_side }
import ../state/editor
import ./controls { NumberField }

table Model    | device: Device | label: Str       | width: Int | height: Int {
  small_phone  | :phone         | "Small phone"    | 320        | 568
  phone        | :phone         | "Classic phone"  | 375        | 667
  large_phone  | :phone         | "Large phone"    | 430        | 932
  tablet       | :tablet        | "Classic tablet" | 768        | 1024
  large_tablet | :tablet        | "Large tablet"   | 1024       | 1366
  laptop       | :desktop       | "Small laptop"   | 1280       | 720
  large_laptop | :desktop       | "Large laptop"   | 1440       | 900
  monitor      | :desktop       | "Monitor"        | 1920       | 1080
}

pub view ScreenPicker(device: Device, screen: Screen) {
  <menus.Popover
    class="ghost small size"
    aria-label="{device.label} size"
    popup_label="{device.label} size"
  >
    view label() {
      {screen.label()}<Icon name={icons.chevron_down}/>
    }
    <Choices device={device} screen={screen}/>
  </menus.Popover>
}

view Choices(device: Device, screen: Screen) {
  fn resize(width: Int, height: Int, control: Str = "") {
    editor.make(:set_screen(device, Screen { width, height }), control: control)
  }

  for model in Model.all {
    if model.device != device { continue }
    <button
      class="ghost model"
      aria-label={model.label}
      aria-pressed={(model.width, model.height) == (screen.width, screen.height)}
      on.click={resize(model.width, model.height)}
    >
      {model.label}<span class="muted">"{model.width} × {model.height}"</span>
    </button>
  }
  <div class="sides">
    <NumberField
      label="Screen width"
      number={screen.width}
      least={min_side}
      most={max_side}
      on.change={resize(value, screen.height, control: "screen")}
    />
    "×"
    <NumberField
      label="Screen height"
      number={screen.height}
      least={min_side}
      most={max_side}
      on.change={resize(screen.width, value, control: "screen")}
    />
    <button on.click={resize(screen.height, screen.width)}>
      <Icon name={icons.rotate_cw}/>"Rotate"
    </button>
  </div>
}
