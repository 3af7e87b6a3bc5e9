// The list of sizes that a story is checked at, beside its previews'.
import ./screens { Screen, ScreenSide }

pub const max_sizes = 24

pub type Sizes = List<Screen> where it.size <= max_sizes and has_no_repeats(it)

fn has_no_repeats(sizes: [Screen]) -> Bool {
  sizes.all(size => sizes.count(other => other == size) == 1)
}

// New stories start with these, and so do those that were saved before there was a list.
pub const usual_sizes: Sizes = [
  Screen { width: 320, height: 568 },
  Screen { width: 360, height: 800 },
  Screen { width: 375, height: 667 },
  Screen { width: 390, height: 844 },
  Screen { width: 430, height: 932 },
  Screen { width: 844, height: 390 },
  Screen { width: 768, height: 1024 },
  Screen { width: 820, height: 1180 },
  Screen { width: 1280, height: 720 },
  Screen { width: 1440, height: 900 },
  Screen { width: 1920, height: 1080 },
  Screen { width: 2560, height: 1440 },
]

// Reads a size such as "390 × 844" or "390x844". It gives none beyond the previews' limits.
fn read_size(entry: Str) -> Screen? {
  plain = entry.lower_ascii().replace("×", "x")
  (width, height) = plain.cut('x')
  Screen {
    width: try ScreenSide.of(try width.trim().to_int()),
    height: try ScreenSide.of(try (try height).trim().to_int()),
  }
}

pub type Refusal = not_a_size(entry: Text) | repeated(Screen) | too_many

// The list that these entries make, and why the first that was left out of it was.
pub fn read_sizes(entries: [Text]) -> (Sizes, Refusal?) {
  var sizes = List<Screen>(), refusals = List<Refusal>()
  for entry in entries {
    match read_size(entry) {
      none => refusals.push(:not_a_size(entry))
      some(size) if sizes.has(size) => refusals.push(:repeated(size))
      some(_) if sizes.size >= max_sizes => refusals.push(:too_many)
      some(size) => sizes.push(size)
    }
  }

  (sizes, refusals.first())
}
