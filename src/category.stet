import unicode
import ./spelling

// What money is spent on, such as "camera" or "ديكور". A cost is matched to the estimate line of
// the same category, so each is kept in its plain spelling, without capitals or spaces at its ends.
pub type Category = distinct Text

pub Category is Shown {
  fn text(self) -> Text { Text(self) }
}

pub Category is FromText {
  misfit = "must have 1 to 100 characters, and can't be blank"

  fn read(text: Str) -> Category? {
    key = unicode.name_key(spelling.plain(text))
    if 1 <= key.char_count() <= 100 { Category(key) } else { none }
  }

  // An old category may be blank or too long in its plain spelling, and its job still has to
  // settle.
  fn read_saved(text: Str) -> Category? { Category.read(text) else Category(text) }
}

expect Category.read(" Camera ") == Category("camera")
expect Category.read("ديكور") == Category("ديكور")
expect Category.read("  ") is none
expect Category.read("\u{200f}") is none

test "a category reads back as itself" (typed: Text) {
  if Category.read(typed) is some(category) { expect Category.read("{category}") == category }
}
