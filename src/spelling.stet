// Text that's pasted from a chat or a PDF can look just like what's typed, and have other
// characters. Compare text only in its plain form.
import unicode

// Drops what can't be seen, such as the marks of direction around Arabic. Each joined shape of a
// letter, ligature or wide form becomes its ordinary letters.
pub fn plain(typed: Str) -> Text {
  var visible = ""
  for char in typed.chars {
    if not unicode.is_default_ignorable(char) { visible.push_char(char) }
  }

  unicode.nfkc(visible)
}

expect plain("\u{200f}\u{fea3}\u{feb4}\u{fee6} Ali") == "حسن Ali"
