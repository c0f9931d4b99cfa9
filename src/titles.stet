// What a document is, as opposed to when it's for.
import unicode
import ./fingerprints
import ./words { words_of }

// A name without its date and its extension. Titles that differ only in case, spacing or
// punctuation have the same key.
pub data Title { text: Text, key: Text }

pub fn Title.new(text: Str) -> Title {
  Title { text, key: fingerprints.of(words_of(unicode.name_key(text)).map(word => word.text)) }
}

expect Title("RELEVÉ_bancaire").key == Title("Releve\u{301} Bancaire").key
expect Title("Flat 1").key != Title("Flat 2").key
