// Maps symbols back to the text that they were read from. A "character" here is what a person sees
// as one, such as a letter with its accents or an emoji with its skin tone.

import unicode
import ./alphabet { is_skipped }

// The positions `start..end`.
pub data Span { start: Size, end: Size }

// In most ASCII text each byte is a symbol and a character, and nothing has to be stored.
pub type Layout = one_byte_each | characters(List<Span>)

pub fn Layout.of(text: Str) -> Layout {
  // CR LF is the only ASCII character with two bytes.
  if text.is_ascii() and not text.has('\r') { return :one_byte_each }

  var characters = List<Span>(), start = 0
  for character in unicode.graphemes(text) {
    span = Span { start, end: start + character.size }
    for char in character.chars {
      if not is_skipped(char) { characters.push(span) }
    }

    start = span.end
  }

  :characters(characters)
}

// The bytes of the whole character that a symbol is part of.
pub fn Layout.character(self, symbol_at: Size) -> Span {
  match self {
    :one_byte_each => Span { start: symbol_at, end: symbol_at + 1 }
    :characters(characters) => characters[symbol_at]
  }
}
