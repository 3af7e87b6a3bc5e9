// The list of sizes that a story is checked at, beside its previews'.
import ./screens { Screen }

pub const max_sizes = 24

pub type Sizes = List<Screen> where it.size <= max_sizes and has_no_repeats(it)

fn has_no_repeats(sizes: [Screen]) -> Bool {
  sizes.all(size => sizes.count(other => other == size) == 1)
}

// New stories start with these, and so do those that were saved before there was a list.
pub const usual_sizes: Sizes = [
  Screen { width: 320, height: 568 },
  Screen { width: 360, height: 800 },
  Screen { width: 375, height: 667 },
  Screen { width: 390, height: 844 },
  Screen { width: 430, height: 932 },
  Screen { width: 844, height: 390 },
  Screen { width: 768, height: 1024 },
  Screen { width: 820, height: 1180 },
  Screen { width: 1280, height: 720 },
  Screen { width: 1440, height: 900 },
  Screen { width: 1920, height: 1080 },
  Screen { width: 2560, height: 1440 },
]
