// Splits text into words and numbers.
import unicode

// A run of letters or of digits, in lower case. `start` and `end` are its place in the name's
// bytes.
pub data Word { text: Text, start: Int, end: Int }

type CharKind = digit | letter | separator

fn kind_of(char: Char) -> CharKind {
  if char.is_digit() { return :digit }
  if char.is_space() or unicode.is_punctuation_or_symbol(char) { :separator } else { :letter }
}

pub fn words_of(text: Str) -> List<Word> {
  var words = List<Word>(), previous = CharKind.separator
  for (at, char) in unicode.char_indices(text) {
    kind = kind_of(char)
    if kind != :separator {
      if kind != previous { words.push(Word { text: "", start: at, end: at }) }
      edit word = words[words.size - 1]
      word.text.push_char(char.lower_ascii())
      word.end += char.utf8_size()
    }

    previous = kind
  }

  words
}
