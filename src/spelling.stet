// People type the same word in several ways, and text that's pasted from a chat or a PDF can look
// just like what's typed and have other characters. Compare text only by its key.
import unicode

// Drops what can't be seen, such as the marks of direction around Arabic. Each joined shape of a
// letter, ligature or wide form becomes its ordinary letters.
pub fn plain(typed: Str) -> Text {
  var visible = ""
  for char in typed.chars {
    if not unicode.is_default_ignorable(char) { visible.push_char(char) }
  }

  unicode.nfkc(visible)
}

expect plain("\u{200f}\u{fea3}\u{feb4}\u{fee6} Ali") == "حسن Ali"

// Two payees, references or categories are the same if their keys are, and one whose key is empty
// is blank. A key is often a misspelling, so never show one. Bills' keys are saved, and
// upgrade.stet brings them up to date. A change here still needs a migration, to block older builds
// and to check the saved categories.
pub fn key(typed: Str) -> Text {
  var text = unicode.name_key(plain(typed))

  // A hamza can be a character of its own, which only joins its letter once a kashida between them
  // is gone.
  loop {
    simpler = unicode.nfc(simplified(text))
    if simpler == text { return text }
    text = simpler
  }
}

fn simplified(text: Str) -> Text {
  var kept = ""
  for char in text.chars {
    match char {
      'أ' | 'إ' | 'آ' | 'ٱ' => kept.push_char('ا')
      'ى' => kept.push_char('ي')
      'ة' => kept.push_char('ه')
      '\u{640}' | '\u{64b}'..='\u{652}' | '\u{670}' => {}  // the kashida and the vowel marks
      else => if unicode.digit_value(char) is some(digit) {
        kept.add_int(digit)
      } else if not char.is_space() {
        kept.push_char(char)
      }
    }
  }

  kept
}

expect key(" INV ٢٠٩ ") == "inv209"
expect key("أَحْمـــد مصطفى") == "احمدمصطفي"

test "the rule holds beside a hamza that's a character of its own" {
  pieces = ["", "ا", "أ", "ٱ", "و", "ي", "ى", "\u{651}", "\u{653}", "\u{654}", "\u{655}", "\u{656}"]
  (before, after) = (each(pieces), each(pieces))
  for (one, other) in [("\u{640}", ""), ("\u{64e}", ""), (" ", ""), ("إ", "ا"), ("ى", "ي")] {
    expect key("{before}{one}{after}") == key("{before}{other}{after}")
  }
}
