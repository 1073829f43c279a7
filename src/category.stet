import unicode

// What money is spent on, such as "camera" or "ديكور". A cost is matched to the estimate line of
// the same category, so each is kept in one spelling, without capitals or spaces at its ends.
pub type Category = distinct Text

pub Category is Shown {
  fn text(self) -> Text { Text(self) }
}

pub Category is FromText {
  misfit = "must have 1 to 100 characters, and can't be blank"

  fn read(text: Str) -> Category? {
    key = unicode.name_key(text)
    if 1 <= key.char_count() <= 100 { Category(key) } else { none }
  }
}

expect Category.read(" Camera ") == Category("camera")
expect Category.read("ديكور") == Category("ديكور")
expect Category.read("  ") is none

test "a category reads back as itself" (typed: Text) {
  if Category.read(typed) is some(category) { expect Category.read("{category}") == category }
}
