// A chat filter that hides banned words, even when they're disguised by lookalike symbols,
// stretched letters or inserted separators, and spares the allowed words that contain them.

pub module

import ./engine/allowances { Allowance, AllowedList }
import ./engine/allowed { Allowed }
import ./engine/alphabet { Alphabet, Kind }
import ./engine/cutting { Cutter }
import ./engine/edges { Edges, Surroundings, tie_at }
import ./engine/exceptions { Exceptions }
import ./engine/flags
import ./engine/judge { Judge }
import ./engine/lanes { Word, max_letters }
import ./engine/literal { literal_alphabet }
import ./engine/locate { Locator, Match, are_ordered }
import ./engine/masking
import ./engine/matching { Search, is_inside }
import ./engine/nations
import ./engine/number_sparing { NumberSparer }
import ./engine/numbers
import ./engine/spaced { Spaced }
import ./engine/spans { Spans }
import ./engine/strict { Strict }
import ./engine/tied { Tied }
import ./engine/utf8
import ./engine/verbatim { Verbatim }

part filter/making, filter/parts, filter/cuts, filter/streams, promises, proofs/wordmask

// A long text is masked about this many bytes at a time, so that the lists of matches stay short.
const piece_size = 1024

// The most bytes whose offsets fit in a Size.
const max_message_size = 1 << 56

// Where in a word an entry has to be: `:untied`, at its `:start`, at its `:end`, or a
// `:whole_word`.
pub type Tie = edges.Tie

// What a filter looks for. Case is ignored in all of it.
pub data Rules {
  banned: List<Text>,

  // Innocent words. A banned word that's wholly inside one of these is left alone.
  allowed: List<Text> = [],

  // Each pair is a symbol and the letters that it may stand for, as in ('1', "il").
  lookalikes: List<(Char, Text)> = [],

  // The characters that may come between a banned word's letters, and how many in a row.
  separators: Text = ".-_*~",
  max_separators: Size = 3,

  // What's shown in place of each hidden character.
  mask: Char = '*',

  // The tie of each entry, in the order of its list. An entry past the end of these is untied.
  banned_ties: List<Tie> = [],
  allowed_ties: List<Tie> = [],

  // Whether each banned entry is also hidden as a whole word with spaces put in or left out.
  spaced_words: Bool = false,

  // Whether to leave alone what lookalikes spell wholly inside a plain number, such as 455 or
  // $4.55.
  plain_numbers: Bool = false,
}

// Why some rules were refused. An entry that's ignored would let its word through unnoticed.
pub type BadRule =
  | no_letters(Text)
  | too_long(Text)
  | padded(Text)
  | unknown_flag(Text)
  | invisible_lookalike(Char)
  | reads_as_allowed(Text)

BadRule is Shown {
  fn text(self) -> Text {
    match self {
      :no_letters(entry) => "the entry \"{entry}\" has no letters"
      :too_long(entry) => "the entry \"{entry}\" has more than {max_letters} letters"

      // The entry comes last, since a terminal would print what follows a CR over it.
      :padded(entry) => "an entry starts or ends with a space, a tab or a line break: \"{entry}\""
      :unknown_flag(entry) => {
        "the entry \"{entry}\" has a flag whose tags aren't England's, Scotland's or Wales's"
      }
      :invisible_lookalike(symbol) => {
        "U+{Int(symbol).hex(4)} can't be a lookalike, since it's invisible or only an accent"
      }
      :reads_as_allowed(entry) => {
        "the entry \"{entry}\" wouldn't be hidden, since the lookalikes make it an allowed word"
      }
    }
  }
}

// Why part of a message was hidden.
pub type Reason = masking.Reason

// Text that's fit to show, with the reasons for its masks.
pub type Masked = masking.Masked

// Rules that are ready to use. A filter never changes, so one serves any number of messages.
pub type Filter {
  pub readonly rules: ProofOnly<Rules>,

  // The letters of each banned entry.
  listed: ProofOnly<List<Word>>,
  allowed_list: ProofOnly<AllowedList>,

  // The locator's word n is `banned[entries[n]]`, which is `spellings[bounds[n]..bounds[n + 1]]`.
  entries: List<u32>,
  spellings: Text,
  bounds: List<Size>,
  mask_char: Char,
  banned: Locator,
  judge: Judge,
  allowed: Allowed,
  verbatim: Verbatim,
  cutter: Cutter,

  // The fields above match as if no entry had a tie, and spaced words were off.
  banned_ties: List<Tie>,
  tied: Tied?,
  spaced: Spaced?,
}
  claim @verbatim.is_for(@banned.alphabet) and @mask_char == @rules.mask
  claim @entries.size == @banned.words.word_count and @bounds.size == @entries.size + 1
  claim every n in 0..@entries.size {
    @entries[n] < @rules.banned.size
      and has_at(@spellings, @bounds[n], @bounds[n + 1], @rules.banned[@entries[n]])
  }
  claim @banned.words.max_separators == @rules.max_separators
  claim are_spelled(@listed, @rules.banned, @banned.alphabet)
  claim are_spelled(@verbatim.words, @rules.allowed, @banned.alphabet)
  claim @allowed_list.spellings.size == @rules.allowed.size
    and every index, entry in @rules.allowed {
      @allowed_list.spellings[index] == flags.labeled(entry)
    }
  claim @allowed_list.words == @verbatim.words and @allowed_list.ties == @rules.allowed_ties
  claim are_numbered(@banned.words.words, @entries, @listed)
  claim @allowed.is_for(@banned, @banned.alphabet) and @allowed.sparers is none
  claim @allowed.exceptions is some(quick)
    and @cutter.is_for(@banned, quick.words)
    and (every word in quick.words.words { @verbatim.words.has(word) })
    and every index in 0..@rules.allowed.size {
      @allowed_list.has_allowance(quick.allowances, index, @banned)
    }
  claim @banned_ties == @rules.banned_ties and @banned.words.kind == :banned
  claim if @spaced is some(spaced) { @rules.spaced_words and spaced.is_for(@banned) }
  claim (@judge.numbers is not none) == @rules.plain_numbers
  claim @judge.is_for(@banned, @banned.alphabet)
  claim if @judge.strictly is some(second) {
    second.allowed.has_untied(@allowed_list, second.banned)
  }
  claim if @tied is some(tied) {
    tied.is_for(@banned)
      and tied.ties == @entries.map(entry => tie_at(@banned_ties, entry))
      and tied.allowed.has_untied(@allowed_list, @banned)
  }

// A filter's own allowed words disregard ties, so they're always exceptions.
inline fn Filter.exceptions(self) -> read Exceptions { @allowed.exceptions else never }

// Masks a whole message. promises.stet has the terms of its claims.
pub fn Filter.mask(self, message: Str) -> Masked {
  claim @rules.explain(result, message, 0)
  claim @are_right(result.reasons, message, 0, message.size)
  claim never panics
  claim terminates

  if message.size > piece_size { return @mask_long(message) }
  @mask_part(message, 0, Surroundings {}) else Masked { text: message }
}
