// The three screens that a story is previewed on, and the lengths that depend on them.

pub table Device | label: Str {
  phone          | "Phone"
  tablet         | "Tablet"
  desktop        | "Desktop"
}

// These limits run from a small phone to a 4K monitor.
pub const min_side = 240
pub const max_side = 3840
pub type ScreenSide = Int where min_side <= it <= max_side

pub data Screen { width: ScreenSide, height: ScreenSide }

pub fn Screen.label(self) -> Text { "{@width} × {@height}" }

pub data Screens {
  phone: Screen = Screen { width: 375, height: 667 },
  tablet: Screen = Screen { width: 768, height: 1024 },
  desktop: Screen = Screen { width: 1440, height: 900 },
}

pub fn Screens.of(self, device: Device) -> edit Screen {
  match device {
    :phone => @phone
    :tablet => @tablet
    :desktop => @desktop
  }
}

pub proof fn each_device_has_its_own_screen(all: Screens) {
  claim all.of(:phone) == all.phone
    and all.of(:tablet) == all.tablet
    and all.of(:desktop) == all.desktop
}

// As in CSS, a vh is a hundredth of the screen's height.
pub type Unit = px | vh

pub const max_amount = 20_000
pub type Amount = Int where -max_amount <= it <= max_amount

pub data Length { amount: Amount = 0, unit: Unit = :px }

pub fn px(amount: Amount) -> Length { Length { amount, unit: :px } }
pub fn vh(amount: Amount) -> Length { Length { amount, unit: :vh } }

pub fn Length.pixels(self, screen: Screen) -> Int {
  claim if @unit == :px { result == @amount }
  claim if @unit == :vh { -50 <= 100 * result - @amount * screen.height <= 50 }

  match @unit {
    :px => @amount
    :vh => percent_of(screen.height, @amount)
  }
}

// The nearest length in `unit` to this many pixels.
pub fn length_of(pixels: Int, unit: Unit, screen: Screen) -> Length {
  amount = match unit {
    :px => pixels
    :vh => (pixels * 100 + screen.height / 2).floor_div(screen.height)
  }

  Length { amount: amount.clamp(-max_amount, max_amount), unit }
}

// This rounds to the nearest whole number.
pub fn percent_of(whole: Int, percent: Int) -> Int {
  claim -50 < 100 * result - whole * percent <= 50

  (whole * percent + 50).floor_div(100)
}
