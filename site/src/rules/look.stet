// How a block looks at one moment.

pub type Percent = Int where 0 <= it <= 100
pub type Shift = Int where -100 <= it <= 100
pub type Scale = Int where 10 <= it <= 300

// What a keyframe sets, in percent. `x` and `y` are shares of the screen's width and height, and
// `cover` is how much of the block is wiped away, from its right.
pub data Pose {
  opacity: Percent = 100,
  x: Shift = 0,
  y: Shift = 0,
  scale: Scale = 100,
  cover: Percent = 0,
}

// A percent is too coarse for smooth movement, so whatever lies between keyframes is counted in
// parts of this.
pub const whole = 10_000
pub type Share = Int where 0 <= it <= whole

// Stacked zooms stop here, far beyond any screen, so that no number of them can overflow.
const max_scale = 100 * whole

// The same fields as a Pose has, in parts of `whole`.
pub data Look { opacity: Int = whole, x: Int = 0, y: Int = 0, scale: Int = whole, cover: Int = 0 }

pub spec fn Look.is_possible(self) -> Bool {
  0 <= @opacity <= whole and 0 <= @cover <= whole and 0 <= @scale <= max_scale
}

pub fn Pose.look(self) -> Look {
  Look {
    opacity: @opacity * 100,
    x: @x * 100,
    y: @y * 100,
    scale: @scale * 100,
    cover: @cover * 100,
  }
}

// The pose that's nearest to this look.
pub fn Look.pose(self) -> Pose {
  Pose {
    opacity: in_percent(@opacity).clamp(0, 100),
    x: in_percent(@x).clamp(-100, 100),
    y: in_percent(@y).clamp(-100, 100),
    scale: in_percent(@scale).clamp(10, 300),
    cover: in_percent(@cover).clamp(0, 100),
  }
}

pub fn in_percent(parts: Int) -> Int { (parts + 50).floor_div(100) }

pub fn Look.toward(self, goal: Look, share: Share) -> Look {
  claim if share == 0 { result == self }
  claim if share == whole { result == goal }
  claim if @is_possible() and goal.is_possible() { result.is_possible() }

  Look {
    opacity: blend(@opacity, goal.opacity, share),
    x: blend(@x, goal.x, share),
    y: blend(@y, goal.y, share),
    scale: blend(@scale, goal.scale, share),
    cover: blend(@cover, goal.cover, share),
  }
}

fn blend(from: Int, to: Int, share: Share) -> Int {
  claim min(from, to) <= result <= max(from, to)

  from + (to - from) * share / whole
}

// Two effects on one block multiply their opacities and scales, and add the rest.
pub fn Look.combined(self, other: Look) -> Look {
  // Neither effect can bring back what the other has faded or wiped.
  claim if @is_possible() and other.is_possible() {
    result.is_possible()
      and result.opacity <= min(@opacity, other.opacity)
      and result.cover >= max(@cover, other.cover)
  }

  claim if @is_possible() and other == (Look {}) { result == self }
  claim if other.is_possible() and self == (Look {}) { result == other }

  Look {
    opacity: @opacity * other.opacity / whole,
    x: @x + other.x,
    y: @y + other.y,
    scale: min(@scale * other.scale / whole, max_scale),
    cover: min(@cover + other.cover, whole),
  }
}

pub table Easing | label: Str {
  linear         | "Steady"
  ease_in        | "Slow start"
  ease_out       | "Slow end"
  ease_in_out    | "Slow start and end"
}

pub fn Easing.apply(self, share: Share) -> Share {
  claim if share == 0 or share == whole { result == share }

  match self {
    :linear => share
    :ease_in => share * share / whole
    :ease_out => share * (2 * whole - share) / whole
    :ease_in_out => share * share * (3 * whole - 2 * share) / (whole * whole)
  }
}
