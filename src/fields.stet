// The types of the fields that several routes take.
import unicode
import server/owned
import ./spelling

// A ligature can stand for many letters, so the plain form has to fit too.
pub type Name = Text
  where it.char_count() <= 200
      and unicode.trim(spelling.plain(it)).char_count() <= 200
      and not spelling.key(it).is_empty(), "must have 1 to 200 characters, and can't be blank"

pub type Note = Text where it.char_count() <= 500, "must have at most 500 characters"

// A list's `after` and `limit`, from the query string.
pub type Paging = owned.Wanted<100>
