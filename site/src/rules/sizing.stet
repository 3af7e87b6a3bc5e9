// How large each kind of block is on a screen.
import ./screens { Screen }
import ./stacking { Pixels }
import ./story { Content, Shape }
import ./typeset { Setting, content_width }

// Only words have a `setting`.
pub data Extent { left: Int, width: Pixels, height: Pixels, setting: Setting? = none }

pub fn Extent.line_count(self) -> Size { @setting?.lines.size else 0 }

pub fn Extent.has_letters(self, line: Size) -> Bool {
  @setting?.lines.get(line) is some(found) and found.width > 0
}

pub fn measure(content: Content, screen: Screen) -> Extent {
  match content {
    :words(words) => {
      setting = typeset.set(words.text, words.style, screen)
      height = setting.lines.size * setting.line_height
      Extent { left: setting.left, width: setting.width, height, setting }
    }
    :picture(picture) => {
      (width, height) = picture_size(picture.shape, screen)
      Extent { left: (screen.width - width) / 2, width, height }
    }
    :space(height) => Extent { left: 0, width: screen.width, height: height.pixels(screen) }
  }
}

fn picture_size(shape: Shape, screen: Screen) -> (Int, Int) {
  (widest, across, down) = match shape {
    :wide => (1040, 16, 9)
    :square => (620, 1, 1)
    :tall => (520, 3, 4)
    :full => return (screen.width, screen.height)
  }

  width = min(content_width(screen), widest)
  (width, width * down / across)
}
