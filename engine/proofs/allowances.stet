part of allowances

// Whether these are all of the banned words that have a match in a spelling.
spec fn are_all_in(words: [Size], spelling: Str, banned: Locator) -> Bool {
  every word in 0..banned.words.word_count {
    if banned.search(word, spelling).has_match() { words.has(Size(word)) }
  }
}

// Whether one entry is said to spare each banned word that has a match in its spelling.
pub spec fn AllowedList.has_allowance(
  self,
  allowances: [Allowance],
  index: Int,
  banned: Locator,
) -> Bool {
  0 <= index < min(@spellings.size, @words.size) and every word in 0..banned.words.word_count {
    if banned.search(word, @spellings[index]).has_match() {
      any allowance in allowances {
        allowance.word == @words[index]
          and allowance.tie == tie_at(@ties, index)
          and allowance.banned.has(Size(word))
      }
    }
  }
}

// Whether that goes for each entry that has no tie.
pub spec fn AllowedList.has_untied(self, allowances: [Allowance], banned: Locator) -> Bool {
  opaque

  every index in 0..@words.size {
    if tie_at(@ties, index) == :untied { @has_allowance(allowances, index, banned) }
  }
}

proof fn finds_words(matches: [Match], text: Str, banned: Locator) {
  require banned.has_all(matches, text, [])
  claim every word in 0..banned.words.word_count {
    if banned.search(word, text).has_match() {
      any found in matches { found.word == word }
    }
  } by {
    search = banned.search(word, text)

    prove every first in 0..search.symbols.size {
      every last in first..search.symbols.size {
        if search.is_match(first, last) {
          any found in matches { found.word == word }
        }
      }
    } by {
      search.has_shortest_inside(first, last)
    }
  }
}
