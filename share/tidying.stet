// Two ways to put a name on one line, with single spaces and no direction marks. They differ only
// on a control character below U+0020 that isn't white space.
import unicode
import ./paragraphs { words_in }

// How a mover or a seconder is saved. Like a wording, it keeps such a character.
pub fn tidied(name: Str) -> Text { words_in(name).join(" ") }

// How any name is shown. Such a character can end a <bdi> early, so here it counts as a space.
pub fn plain(name: Str) -> Text { tidied(unicode.split_where(name, c => c < ' ').join(" ")) }

expect tidied(" Ann\u{202e} \n Ash") == "Ann Ash" and plain(" Ann\u{202e} \n Ash") == "Ann Ash"
expect tidied("Ann\u{1c}Ash") == "Ann\u{1c}Ash" and plain("Ann\u{1c}Ash") == "Ann Ash"
