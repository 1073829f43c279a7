import unicode
import ./spelling

// What money is spent on, such as "camera" or "ديكور". It's shown and saved in its plain spelling,
// without capitals or spaces at its ends. `==` compares that spelling, so to ask whether two are
// the same category, compare their keys.
pub type Category { shown: Text, pub readonly key: CategoryKey }

pub type CategoryKey = distinct Text

pub fn Category.new(shown: Str) -> Category {
  Category { shown, key: CategoryKey(spelling.key(shown)) }
}

pub Category is Shown {
  fn text(self) -> Text { @shown }
}

pub Category is FromText {
  misfit = "must have 1 to 100 characters, and can't be blank"

  fn read(text: Str) -> Category? {
    category = Category(try to_show(text))
    if Text(category.key).is_empty() { none } else { category }
  }

  // An old category may be blank or too long by today's rules, and its job still has to settle.
  fn read_saved(text: Str) -> Category? { Category(to_show(text) else text) }
}

fn to_show(typed: Str) -> Text? {
  shown = unicode.nfc(unicode.lower(unicode.trim(spelling.plain(typed))))
  if 1 <= shown.char_count() <= 100 { shown } else { none }
}

expect Category.read(" Camera ") == Category("camera")
expect Category.read("ديكور") == Category("ديكور")
expect Category.read("  ") is none
expect Category.read("\u{200f}") is none

test "a category reads back as itself" (typed: Text) {
  if Category.read(typed) is some(category) { expect Category.read("{category}") == category }
}

// An older build saved each category by `name_key`, and those have to match what's typed today.
test "lower case makes no two spellings the same, and splits none" {
  for code in 0..0x20000 {
    letter = "{Char.of(u32(code)) else continue}"
    if unicode.fold_full(letter) == letter { continue }
    for typed in [letter, "α{letter}", "{letter}α", "{letter}\u{301}"] {
      category = Category.read(typed) else panic("it isn't blank")
      expect category.key == Category(unicode.name_key(spelling.plain(typed))).key
      expect Category.read_saved("{category}") == category
    }
  }
}
