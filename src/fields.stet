// The types of the fields that several routes take.
import unicode
import server/owned

pub type Name = Text
  where 1 <= it.char_count() <= 200 and not unicode.trim(it).is_empty(),
    "must have 1 to 200 characters, and can't be blank"

pub type Note = Text where it.char_count() <= 500, "must have at most 500 characters"

// A list's `after` and `limit`, from the query string.
pub type Paging = owned.Wanted<100>
