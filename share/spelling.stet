// How typed words are compared with a diary's.
import text_search
import unicode

// Drops case and accents, and the difference between a Japanese keyboard's wide and narrow forms of
// a letter or a space.
pub fn plain(text: Str) -> Text { text_search.fold(unicode.nfkc(text)) }

// A Japanese name is written both with a space and without one.
pub fn plain_name(name: Str) -> Text { plain(name).replace(" ", "") }
