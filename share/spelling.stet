// How typed words are compared with a diary's.
import text_search
import unicode

// Drops case and accents, and the difference between a Japanese keyboard's wide and narrow forms of
// a letter or a space.
pub fn plain(text: Str) -> Text { text_search.fold(unicode.nfkc(text)) }

// A Japanese name is written both with a space and without one.
pub fn plain_name(name: Str) -> Text { plain(name).replace(" ", "") }

// Two names on a watch list match if they have the same key. It ignores only case, spaces and
// width, since a false match would hide someone who has been missed.
pub fn match_key(name: Str) -> Text {
  var letters = ""
  for letter in name.chars {
    if is_blank(letter) { continue }

    // NFKC on the whole name would also turn ② into 2.
    if has_other_width(letter) {
      letters.add(unicode.nfkc("{letter}").trim())
    } else {
      letters.push_char(letter)
    }
  }

  // NFD makes a letter and its mark the same, whether they were typed as one character or two.
  unicode.fold_simple(unicode.nfd(letters))
}

// As `Str.is_blank` has it, so that only a blank name has an empty key.
fn is_blank(letter: Char) -> Bool {
  letter.is_space() or letter is '\u{200b}'..='\u{200d}' | '\u{2060}' | '\u{feff}'
}

// Wide Latin letters, narrow katakana, and the wide voicing marks that stand by themselves.
fn has_other_width(letter: Char) -> Bool { letter is '！'..='ﾟ' | '゛' | '゜' }
