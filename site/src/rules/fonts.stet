// How wide letters are, in thousandths of the font's size. Having them here lets the rules break
// lines without a browser.
import unicode

// These stand for Times and Helvetica. Times New Roman, Arial and Liberation have the same widths.
pub type Font = serif | sans

// From the space to the tilde.
const serif_ascii: List<Int> = [
  250, 333, 408, 500, 500, 833, 778, 180, 333, 333, 500, 564, 250, 333, 250, 278, 500, 500, 500,
  500, 500, 500, 500, 500, 500, 500, 278, 278, 564, 564, 564, 444, 921, 722, 667, 667, 722, 611,
  556, 722, 722, 333, 389, 722, 611, 889, 722, 722, 556, 722, 667, 556, 611, 722, 722, 944, 722,
  722, 611, 333, 278, 333, 469, 500, 333, 444, 500, 444, 500, 444, 333, 500, 500, 278, 278, 500,
  278, 778, 500, 500, 500, 500, 333, 389, 278, 500, 500, 722, 500, 500, 444, 480, 200, 480, 541,
]

const sans_ascii: List<Int> = [
  278, 278, 355, 556, 556, 889, 667, 191, 333, 333, 389, 584, 278, 333, 278, 278, 556, 556, 556,
  556, 556, 556, 556, 556, 556, 556, 278, 278, 584, 584, 584, 556, 1015, 667, 667, 722, 722, 667,
  611, 778, 722, 278, 500, 667, 556, 833, 722, 778, 667, 778, 722, 667, 611, 722, 667, 944, 667,
  667, 611, 278, 278, 278, 469, 556, 333, 556, 556, 500, 556, 556, 278, 556, 556, 222, 222, 500,
  222, 833, 556, 556, 556, 556, 333, 500, 278, 556, 500, 722, 500, 500, 500, 334, 260, 334, 584,
]

// From the no-break space to ÿ.
const serif_latin: List<Int> = [
  250, 333, 500, 500, 500, 500, 200, 500, 333, 760, 276, 500, 564, 333, 760, 500, 400, 549, 300,
  300, 333, 576, 453, 250, 333, 300, 310, 500, 750, 750, 750, 444, 722, 722, 722, 722, 722, 722,
  889, 667, 611, 611, 611, 611, 333, 333, 333, 333, 722, 722, 722, 722, 722, 722, 722, 564, 722,
  722, 722, 722, 722, 722, 556, 500, 444, 444, 444, 444, 444, 444, 667, 444, 444, 444, 444, 444,
  278, 278, 278, 278, 500, 500, 500, 500, 500, 500, 500, 549, 500, 500, 500, 500, 500, 500, 500,
  500,
]

const sans_latin: List<Int> = [
  278, 333, 556, 556, 556, 556, 260, 556, 333, 737, 370, 556, 584, 333, 737, 552, 400, 549, 333,
  333, 333, 576, 537, 278, 333, 333, 365, 556, 834, 834, 834, 611, 667, 667, 667, 667, 667, 667,
  1000, 722, 667, 667, 667, 667, 278, 278, 278, 278, 722, 722, 778, 778, 778, 778, 778, 584, 778,
  722, 722, 722, 722, 667, 667, 611, 556, 556, 556, 556, 556, 556, 889, 500, 556, 556, 556, 556,
  278, 278, 278, 278, 556, 556, 556, 556, 556, 556, 556, 549, 611, 556, 556, 556, 556, 500, 556,
  500,
]

// From Ā to ž.
const serif_extended: List<Int> = [
  722, 444, 722, 444, 722, 444, 667, 444, 667, 444, 667, 444, 667, 444, 722, 646, 722, 500, 611,
  444, 611, 444, 611, 444, 611, 444, 611, 444, 722, 500, 722, 500, 722, 500, 722, 500, 722, 500,
  722, 500, 333, 278, 333, 278, 333, 278, 333, 278, 333, 278, 708, 552, 389, 278, 722, 500, 500,
  611, 278, 611, 278, 611, 406, 611, 344, 611, 278, 722, 500, 722, 500, 722, 500, 604, 702, 495,
  722, 500, 722, 500, 722, 500, 889, 722, 667, 333, 667, 333, 667, 333, 556, 389, 556, 389, 556,
  389, 556, 389, 611, 278, 611, 427, 611, 278, 722, 500, 722, 500, 722, 500, 722, 500, 722, 500,
  722, 500, 944, 722, 722, 500, 722, 611, 444, 611, 444, 611, 444,
]

const sans_extended: List<Int> = [
  667, 556, 667, 556, 667, 556, 722, 500, 722, 500, 722, 500, 722, 500, 722, 615, 722, 556, 667,
  556, 667, 556, 667, 556, 667, 556, 667, 556, 778, 556, 778, 556, 778, 556, 778, 556, 722, 556,
  722, 556, 278, 278, 278, 278, 278, 278, 278, 222, 278, 278, 735, 444, 500, 222, 667, 500, 500,
  556, 222, 556, 222, 556, 292, 556, 334, 556, 222, 722, 556, 722, 556, 722, 556, 604, 723, 556,
  778, 556, 778, 556, 778, 556, 1000, 944, 722, 333, 722, 333, 722, 333, 667, 500, 667, 500, 667,
  500, 667, 500, 611, 278, 611, 375, 611, 278, 722, 556, 722, 556, 722, 556, 722, 556, 722, 556,
  722, 556, 944, 722, 667, 500, 667, 611, 500, 611, 500, 611, 500,
]

// From Ά to ώ.
const serif_greek: List<Int> = [
  722, 278, 694, 808, 411, 365, 722, 365, 816, 743, 269, 722, 667, 578, 643, 611, 611, 722, 722,
  333, 722, 725, 889, 722, 643, 722, 722, 556, 365, 582, 611, 722, 731, 722, 738, 743, 333, 722,
  524, 420, 523, 269, 495, 524, 509, 442, 471, 420, 414, 523, 479, 269, 504, 485, 536, 452, 446,
  500, 505, 499, 396, 539, 402, 495, 577, 444, 626, 658, 269, 495, 500, 495, 658,
]

const sans_greek: List<Int> = [
  667, 278, 784, 838, 384, 365, 774, 365, 855, 752, 222, 667, 667, 551, 668, 667, 611, 722, 778,
  278, 667, 668, 833, 722, 650, 778, 722, 667, 365, 618, 611, 667, 798, 667, 835, 748, 278, 667,
  578, 446, 556, 222, 547, 578, 575, 500, 557, 446, 441, 556, 556, 222, 500, 500, 576, 500, 448,
  556, 690, 569, 482, 617, 395, 547, 648, 525, 713, 781, 222, 547, 556, 547, 781,
]

// From Ѐ to џ.
const serif_cyrillic: List<Int> = [
  611, 611, 752, 578, 660, 556, 333, 333, 389, 872, 872, 741, 667, 722, 708, 722, 722, 574, 667,
  578, 682, 611, 896, 501, 722, 722, 667, 678, 889, 722, 722, 722, 556, 667, 611, 708, 790, 722,
  722, 650, 1009, 1009, 706, 872, 574, 660, 1028, 667, 444, 509, 472, 410, 509, 444, 691, 395, 535,
  535, 486, 499, 633, 535, 500, 535, 500, 444, 437, 500, 648, 500, 535, 503, 770, 770, 517, 672,
  456, 429, 747, 460, 444, 444, 483, 410, 429, 389, 278, 278, 278, 727, 723, 500, 486, 535, 500,
  535,
]

const sans_cyrillic: List<Int> = [
  667, 667, 865, 542, 719, 667, 278, 278, 500, 1057, 1010, 854, 583, 722, 635, 719, 667, 656, 667,
  542, 677, 667, 923, 604, 719, 719, 583, 656, 833, 722, 778, 719, 667, 722, 611, 635, 760, 667,
  740, 667, 917, 938, 792, 885, 656, 719, 1010, 722, 556, 573, 531, 365, 583, 556, 669, 458, 559,
  559, 438, 583, 688, 552, 556, 542, 556, 500, 458, 500, 823, 500, 573, 521, 802, 823, 625, 719,
  521, 510, 750, 542, 556, 556, 556, 365, 510, 500, 222, 278, 222, 906, 813, 556, 438, 559, 500,
  552,
]

// From the en dash to the ellipsis.
const serif_marks: List<Int> = [
  500, 1000, 1000, 500, 500, 333, 333, 333, 333, 444, 444, 444, 518, 500, 500, 350, 590, 334, 667,
  1000,
]

const sans_marks: List<Int> = [
  556, 1000, 1000, 500, 552, 222, 222, 222, 222, 333, 333, 333, 518, 556, 556, 350, 590, 334, 667,
  1000,
]

// From the en quad to the hair space.
const serif_spaces: List<Int> = [500, 1000, 500, 1000, 333, 250, 167, 500, 250, 200, 63]
const sans_spaces: List<Int> = [500, 1000, 500, 1000, 333, 250, 167, 556, 278, 200, 63]

pub fn Font.width_of(self, text: Str) -> Int {
  characters_of(text).sum(character => @character_width(character))
}

// What a reader sees as one character each, such as an emoji or a letter with its accents.
pub fn characters_of(text: Str) -> List<Str> {
  var characters = List<Str>()
  for character in unicode.graphemes(text) { characters.push(character) }
  characters
}

// The Latin, Greek and Cyrillic alphabets end here, and Armenian begins.
const last_measured_letter = '\u{52f}'

// The word holds no emoji, and no letter of a script whose widths are guessed.
pub fn is_measured(word: Str) -> Bool {
  var is_plain = true
  for part in word.chars {
    if part <= last_measured_letter { continue }
    if unicode.is_letter(part) { return false }
    is_plain = false
  }

  is_plain or not characters_of(word).any(is_emoji)
}

// Most words have only letters that are in the tables. Each of those is a whole character, so this
// is a quick way to their width. It gives none for any other word.
pub fn Font.plain_width(self, word: Str) -> Int? {
  var total = 0
  for letter in word.chars { total += try known_advance(self, Int(letter)) }
  total
}

pub fn Font.character_width(self, character: Str) -> Int {
  if @plain_width(character) is some(width) { return width }
  if is_emoji(character) { return symbol_width }

  // A browser draws a letter and its accents as one, if the font has that. A ď is wider than a d.
  if character.char_count() > 1 and @plain_width(unicode.nfc(character)) is some(width) {
    return width
  }

  var total = 0
  for part in character.chars { total += advance(self, part) }
  total
}

// The first and last code of each run of them.
const emoji_ranges = unicode.property_ranges("Emoji") else panic("Unicode has that property")

// Digits and signs such as © and ™ are only emoji if a selector or a keycap asks for that.
fn is_emoji(character: Str) -> Bool {
  is_asked_for = character.contains("\u{fe0f}") or character.contains("\u{20e3}")
  for part in character.chars {
    if (part > '™' or is_asked_for) and can_be_emoji(Int(part)) { return true }
  }

  false
}

fn can_be_emoji(code: Int) -> Bool {
  next = emoji_ranges.partition_point(edge => edge < code)
  next % 2 == 1 or emoji_ranges.get(next) == code
}

fn advance(font: Font, part: Char) -> Int {
  known_advance(font, Int(part)) else if takes_no_room(part) { 0 } else { guess(Int(part)) }
}

// An accent is drawn over its letter, and a joiner or a mark of direction isn't drawn at all.
fn takes_no_room(part: Char) -> Bool {
  match unicode.category(part) {
    :nonspacing_mark | :enclosing_mark => true
    :format => unicode.is_default_ignorable(part)
    else => false
  }
}

// Lines are never broken at a soft hyphen, which is U+00AD, so it's never drawn.
table known_advance(font: Font, code: Int) -> Int? {
  :serif | 32..=126        => serif_ascii[code - 32]
  :sans  | 32..=126        => sans_ascii[code - 32]
  _      | 0xad            => 0
  :serif | 160..=255       => serif_latin[code - 160]
  :sans  | 160..=255       => sans_latin[code - 160]
  :serif | 0x100..=0x17e   => serif_extended[code - 0x100]
  :sans  | 0x100..=0x17e   => sans_extended[code - 0x100]
  :serif | 0x386..=0x3ce   => serif_greek[code - 0x386]
  :sans  | 0x386..=0x3ce   => sans_greek[code - 0x386]
  :serif | 0x400..=0x45f   => serif_cyrillic[code - 0x400]
  :sans  | 0x400..=0x45f   => sans_cyrillic[code - 0x400]
  :serif | 0x2000..=0x200a => serif_spaces[code - 0x2000]
  :sans  | 0x2000..=0x200a => sans_spaces[code - 0x2000]
  :serif | 0x2013..=0x2026 => serif_marks[code - 0x2013]
  :sans  | 0x2013..=0x2026 => sans_marks[code - 0x2013]
  :serif | 0x202f          => 125  // The narrow no-break space.
  :sans  | 0x202f          => 139
  _      | 0x205f          => 222  // The mathematical space.
  :serif | 0x20ac          => 500  // The euro sign.
  :sans  | 0x20ac          => 556
  _      | _               => none
}

const symbol_width = 1100

// These are for rarer Latin letters, for other alphabets, and for symbols and ideographs.
table guess(code: Int) -> Int {
  0..=0x24f  => 560
  0..=0x1fff => 660
  _          => symbol_width
}
