// A chat filter that hides banned words, even when they're disguised by lookalike symbols,
// stretched letters or inserted separators, and spares the allowed words that contain them.

pub module

import ./engine/allowances { Allowance, AllowedList }
import ./engine/allowed { Allowed }
import ./engine/alphabet { Alphabet, Kind }
import ./engine/cutting { Cutter }
import ./engine/edges { Edges, Surroundings, tie_at }
import ./engine/exceptions { Exceptions }
import ./engine/flags
import ./engine/judge { Judge }
import ./engine/lanes { Word, max_letters }
import ./engine/literal { literal_alphabet }
import ./engine/locate { Locator, Match, are_ordered }
import ./engine/masking
import ./engine/matching { Search, is_inside }
import ./engine/nations
import ./engine/number_sparing { NumberSparer }
import ./engine/numbers
import ./engine/spaced { Spaced }
import ./engine/spans { Spans }
import ./engine/strict { Strict }
import ./engine/tied { Tied }
import ./engine/utf8
import ./engine/verbatim { Verbatim }

part promises, proofs/wordmask

// A long text is masked about this many bytes at a time, so that the lists of matches stay short.
const piece_size = 1024

// The most bytes whose offsets fit in a Size.
const max_message_size = 1 << 56

// Where in a word an entry has to be: `:untied`, at its `:start`, at its `:end`, or a
// `:whole_word`.
pub type Tie = edges.Tie

// What a filter looks for. Case is ignored in all of it.
pub data Rules {
  banned: List<Text>,

  // Innocent words. A banned word that's wholly inside one of these is left alone.
  allowed: List<Text> = [],

  // Each pair is a symbol and the letters that it may stand for, as in ('1', "il").
  lookalikes: List<(Char, Text)> = [],

  // The characters that may come between a banned word's letters, and how many in a row.
  separators: Text = ".-_*~",
  max_separators: Size = 3,

  // What's shown in place of each hidden character.
  mask: Char = '*',

  // The tie of each entry, in the order of its list. An entry past the end of these is untied.
  banned_ties: List<Tie> = [],
  allowed_ties: List<Tie> = [],

  // Whether each banned entry is also hidden as a whole word with spaces put in or left out.
  spaced_words: Bool = false,

  // Whether to leave alone what lookalikes spell wholly inside a plain number, such as 455 or
  // $4.55.
  plain_numbers: Bool = false,
}

// Why some rules were refused. An entry that's ignored would let its word through unnoticed.
pub type BadRule =
  | no_letters(Text)
  | too_long(Text)
  | padded(Text)
  | unknown_flag(Text)
  | invisible_lookalike(Char)
  | reads_as_allowed(Text)

BadRule is Shown {
  fn text(self) -> Text {
    match self {
      :no_letters(entry) => "the entry \"{entry}\" has no letters"
      :too_long(entry) => "the entry \"{entry}\" has more than {max_letters} letters"

      // The entry comes last, since a terminal would print what follows a CR over it.
      :padded(entry) => "an entry starts or ends with a space, a tab or a line break: \"{entry}\""
      :unknown_flag(entry) => {
        "the entry \"{entry}\" has a flag whose tags aren't England's, Scotland's or Wales's"
      }
      :invisible_lookalike(symbol) => {
        "U+{Int(symbol).hex(4)} can't be a lookalike, since it's invisible or only an accent"
      }
      :reads_as_allowed(entry) => {
        "the entry \"{entry}\" wouldn't be hidden, since the lookalikes make it an allowed word"
      }
    }
  }
}

// Why part of a message was hidden.
pub type Reason = masking.Reason

// Text that's fit to show, with the reasons for its masks.
pub type Masked = masking.Masked

// Rules that are ready to use. A filter never changes, so one serves any number of messages.
pub type Filter {
  pub readonly rules: ProofOnly<Rules>,

  // The letters of each banned entry.
  listed: ProofOnly<List<Word>>,
  allowed_list: ProofOnly<AllowedList>,

  // The locator's word n is `banned[entries[n]]`, which is `spellings[bounds[n]..bounds[n + 1]]`.
  entries: List<u32>,
  spellings: Text,
  bounds: List<Size>,
  mask_char: Char,
  banned: Locator,

  // The judge has these too, and the cutter reads their lexicon.
  allowed: Frozen<Exceptions>,
  judge: Judge,
  verbatim: Verbatim,
  cutter: Cutter,

  // The fields above match as if no entry had a tie, and spaced words were off.
  banned_ties: List<Tie>,
  tied: Tied?,
  spaced: Spaced?,
}
  claim @allowed.are_for(@banned)
    and @verbatim.is_for(@banned.alphabet)
    and @mask_char == @rules.mask
  claim @entries.size == @banned.words.word_count and @bounds.size == @entries.size + 1
  claim every n in 0..@entries.size {
    @entries[n] < @rules.banned.size
      and has_at(@spellings, @bounds[n], @bounds[n + 1], @rules.banned[@entries[n]])
  }
  claim @banned.words.max_separators == @rules.max_separators
    and @cutter.is_for(@banned, @allowed.words)
  claim are_spelled(@listed, @rules.banned, @banned.alphabet)
  claim are_spelled(@verbatim.words, @rules.allowed, @banned.alphabet)
  claim @allowed_list.spellings.size == @rules.allowed.size
    and every index, entry in @rules.allowed {
      @allowed_list.spellings[index] == flags.labeled(entry)
    }
  claim @allowed_list.words == @verbatim.words and @allowed_list.ties == @rules.allowed_ties
  claim are_numbered(@banned.words.words, @entries, @listed)
  claim every word in @allowed.words.words { @verbatim.words.has(word) }
  claim every index in 0..@rules.allowed.size {
    @allowed_list.has_allowance(@allowed.allowances, index, @banned)
  }
  claim @banned_ties == @rules.banned_ties and @banned.words.kind == :banned
  claim if @spaced is some(spaced) { @rules.spaced_words and spaced.is_for(@banned) }
  claim (@judge.numbers is not none) == @rules.plain_numbers
  claim @judge.is_for(@banned, @banned.alphabet)
    and identical(@judge.allowed, Allowed { exceptions: @allowed })
  claim if @judge.strictly is some(second) {
    second.allowed.has_untied(@allowed_list, second.banned)
  }
  claim if @tied is some(tied) {
    tied.is_for(@banned)
      and tied.ties == @entries.map(entry => tie_at(@banned_ties, entry))
      and tied.judge.allowed.has_untied(@allowed_list, @banned)
      and identical(tied.judge.strictly, @judge.strictly)
  }

pub fn Filter.new(rules: Rules) -> Filter fails BadRule {
  claim if succeeds { result.rules == rules }

  for (symbol, _) in rules.lookalikes {
    if alphabet.is_ignored(symbol) { fail :invisible_lookalike(symbol) }
  }

  (labeled_banned, labeled_allowed) =
    (rules.banned.map(flags.labeled), rules.allowed.map(flags.labeled))
  spelled = labeled_banned.join("") + labeled_allowed.join("")
  symbols = Alphabet.new(rules.separators, spelled, rules.lookalikes)
  listed = read_words(symbols, rules.banned)
  order = listed.sorted_indexes((a, b) => a < b)
  banned_words = order.map(entry => listed[entry])
  banned = Locator.new(banned_words, rules.max_separators, symbols)
  allowed_words = read_words(symbols, rules.allowed)
  list = AllowedList { spellings: labeled_allowed, words: allowed_words, ties: rules.allowed_ties }
  usual = list.allowances(banned)

  strict_locator = banned.strict_form(banned_words)
  var spaced: Spaced? = none, uncut = List<Word>()
  if rules.spaced_words {
    with_spaces = Alphabet.new(rules.separators + edges.spaces, spelled, rules.lookalikes)
    literal = literal_for_numbers(rules, rules.separators + edges.spaces, spelled)
    finder = Spaced.new(banned_words, with_spaces, list, banned, strict_locator, literal)
    uncut = list.only_for_spaced(banned, finder.banned)
    spaced = finder
  }

  strictly = strict_locator.map(locator => Frozen.of(read_strictly(rules, list, locator)))
  number_sparer = literal_for_numbers(rules, rules.separators, spelled)
    .map(literal => Frozen.of(NumberSparer.new(banned, banned_words, literal)))
  quick = Frozen.of(Exceptions.new(usual, banned, uncut))
  usual_judge = Judge { allowed: Allowed { exceptions: quick }, numbers: number_sparer, strictly }
  tied = read_ties(rules, order, usual, banned, usual_judge)
  (spellings, bounds) = join_spellings(rules.banned, order)
  filter = Filter {
    rules: proof_only(rules),
    listed: proof_only(listed),
    allowed_list: proof_only(list),
    entries: order.map(entry => u32(entry)),
    spellings,
    bounds,
    mask_char: rules.mask,
    allowed: quick,
    judge: usual_judge,
    verbatim: Verbatim.new(list.spellings, list.words, symbols),
    cutter: Cutter.new(banned_words, usual.map(allowance => allowance.word) + uncut, banned),
    banned,
    banned_ties: rules.banned_ties,
    tied,
    spaced,
  }

  // If i and l stand for each other, allowing "hell" would lift a ban on "heil".
  for entry, word in rules.banned {
    is_hidden = filter.mask(word).reasons.any(reason => reason.entry == entry)
    if not is_hidden and not list.words.has(listed[entry]) { fail :reads_as_allowed(word) }
  }

  filter
}

// The alphabet that tells which matches lookalikes spell, if plain numbers are spared.
fn literal_for_numbers(rules: Rules, separators: Str, spelled: Str) -> Alphabet? {
  if rules.plain_numbers { literal_alphabet(separators, spelled, rules.lookalikes) } else { none }
}

// The entries as one text in this order, and the bounds between them.
fn join_spellings(banned: [Text], order: [Int]) -> (Text, List<Size>) {
  proved require every entry in order { 0 <= entry < banned.size }
  claim result.1.size == order.size + 1
  claim every n in 0..order.size {
    has_at(result.0, result.1[n], result.1[n + 1], banned[order[n]])
  }

  var spellings = "", bounds = List.filled(order.size + 1, Size(0))
  for word, entry in order {
    spellings.add(banned[entry])
    bounds[word + 1] = spellings.size
  }

  (spellings, bounds)
}

// Returns none if no entry has a tie. The locator's word n is the banned entry `order[n]`.
fn read_ties(
  rules: Rules,
  order: [Int],
  usual: [Allowance],
  banned: Locator,
  usual_judge: Judge,
) -> Tied? {
  proved require order.size == banned.words.word_count
    and usual_judge.is_for(banned, banned.alphabet)
  claim if result is some(tied) {
    tied.is_for(banned)
      and tied.ties == order.map(entry => tie_at(rules.banned_ties, entry))
      and tied.judge.allowed.has_just_untied(usual)
      and identical(tied.judge.strictly, usual_judge.strictly)
  }

  if not rules.has_ties() { return none }
  Tied.new(order.map(entry => tie_at(rules.banned_ties, entry)), usual, banned, usual_judge)
}

fn Rules.has_ties(self) -> Bool { (@banned_ties + @allowed_ties).any(tie => tie != :untied) }

// `banned` is the strict form of the locator.
fn read_strictly(rules: Rules, list: AllowedList, banned: Locator) -> Strict {
  claim identical(result.banned, banned) and result.allowed.is_for(banned, banned.alphabet)
  claim result.allowed.has_untied(list, banned)

  all = list.allowances(banned)
  if rules.has_ties() { return Strict.new(banned, Allowed.keeping_ties(all, banned)) }
  Strict.new(banned, Allowed { exceptions: Frozen.of(Exceptions.new(all, banned)) })
}

fn read_words(symbols: Alphabet, entries: [Text]) -> List<Word> fails BadRule {
  claim if succeeds { are_spelled(result, entries, symbols) }

  var words = List<Word>()
  for entry in entries {
    word = symbols.spell(flags.labeled(entry)) else panic("the alphabet was made from every entry")
    if word.is_empty() { fail :no_letters(entry) }
    if word.size > max_letters { fail :too_long(entry) }
    if edges.is_padded(entry) { fail :padded(entry) }
    if nations.has_unknown_flag(entry) { fail :unknown_flag(entry) }
    words.push(word)
  }

  words
}

// Masks a whole message. promises.stet has the terms of its claims.
pub fn Filter.mask(self, message: Str) -> Masked {
  claim @rules.explain(result, message, 0)
  claim @are_right(result.reasons, message, 0, message.size)
  claim never panics
  claim terminates

  if message.size > piece_size { return @mask_long(message) }
  @mask_part(message, 0, Surroundings {})
}

fn Filter.mask_long(self, message: Str) -> Masked {
  claim @rules.explain(result, message, 0) and @are_right(result.reasons, message, 0, message.size)

  var masked = Masked {}
  masked.text.reserve(message.size)
  (settled, before) = @mask_settled(message, 0, :gap, edit masked)
  rest = @mask_part(message[settled..], settled, Surroundings { before })
  proof masking.joins_parts(masked, rest, message, settled, 0, "{@rules.mask}")
  proof @appends(
    masked.reasons,
    rest.reasons,
    message,
    0,
    settled,
    message.size,
    message.size,
    :gap,
    Surroundings { before },
  )
  masking.append(edit masked, rest)
  masked
}

// Why a stream refused its input.
pub type StreamError = not_utf8 | too_much_undecided(max_held: Size)

StreamError is Shown {
  fn text(self) -> Text {
    match self {
      :not_utf8 => "the message isn't valid UTF-8"
      :too_much_undecided(max_held) => {
        "more than max_held ({max_held} bytes) of the message might still be part of a match"
      }
    }
  }
}

// The state of one message that arrives in chunks: the end of it that can't be shown yet, because
// it may turn out to be part of a banned or an allowed word. It's unique so that `finish` uses it
// up, and that end can't be shown again in the next message.
pub unique type Stream {
  pub readonly max_held: Size,
  held: List<u8> = [],
  released: Size = 0,

  // How the released text ends, if the filter minds where words start.
  before: Before = :gap,
}
  claim @held.size <= @max_held
  claim @released + @held.size <= max_message_size

// The bytes that it has been given and hasn't released, and how many came before those.
pub spec fn Stream.pending(self) -> [u8] { @held }
pub spec fn Stream.offset(self) -> Int { @released }

// How those that came before end.
pub spec fn Stream.edge(self) -> Before { @before }

pub fn Stream.new(max_held: Size = 1024) -> Stream {
  claim result.max_held == max_held and result.pending().is_empty() and result.offset() == 0
  claim result.edge() == :gap

  Stream { max_held }
}

// Takes the message's next bytes, which may end in the middle of a character. Returns the text that
// no later bytes could change. If it fails, drop the message.
pub fn Stream.push(edit self, filter: Filter, chunk: [u8]) -> Masked fails StreamError {
  spec given = (old self).pending() + chunk
  spec offset_before = (old self).offset()

  claim @max_held == old @max_held
  claim if fails { identical(self, old self) }

  // What's returned is the first bytes, masked rightly whatever follows. What's held is the rest.
  claim if succeeds {
    count = @offset() - offset_before
    0 <= count <= given.size
      and is_utf8(given[..count])
      and filter.rules.explain(result, given[..count], offset_before)
      and filter.are_final(result.reasons, given, offset_before, count, (old self).edge(), @edge())
      and @pending() == given[count..]
  }

  // It doesn't fail if the bytes are valid so far, and all fit in `max_held`.
  claim if fails :not_utf8 { not is_utf8(given.trim_partial_char()) }
  claim if fails :too_much_undecided(_) { given.size > @max_held }

  claim never panics except [message_is_too_long]
  claim terminates

  if @released + @held.size + chunk.size > max_message_size { message_is_too_long() }

  // Most chunks are short, end with a whole character and have nothing to hide. Then the text
  // that's joined here is the only copy that's made, and is returned as it is.
  if @held.size + chunk.size > piece_size or filter.minds_edges() {
    return @push_in_pieces(filter, chunk)
  }

  var text = concat([@held, chunk]).into_text() else return @push_in_pieces(filter, chunk)
  if filter.needs_labels(text) { return @push_in_pieces(filter, chunk) }
  settled = filter.last_safe_cut(text)
  offset = @released
  @hold(text.bytes, settled)
  spec whole = text
  text.truncate(settled)
  masked = filter.mask_owned(text, offset, Surroundings { before: @before })
  proof filter.starts_settled(whole, offset, @before)
  proof filter.stays_settled(
    [],
    masked.reasons,
    whole,
    offset,
    0,
    settled,
    whole.size,
    @before,
    @before,
    Surroundings { before: @before },
  )
  masked
}

fn message_is_too_long() -> never { panic("a stream was given more than 2^56 bytes") }

fn Stream.push_in_pieces(edit self, filter: Filter, chunk: [u8]) -> Masked fails StreamError {
  spec given = old @held + chunk

  proved require @released + @held.size + chunk.size <= max_message_size
  claim @max_held == old @max_held
  claim if fails { identical(self, old self) }
  claim if succeeds {
    count = @released - old @released
    0 <= count <= given.size
      and is_utf8(given[..count])
      and filter.rules.explain(result, given[..count], old @released)
      and filter.are_final(result.reasons, given, old @released, count, old @before, @before)
      and @held == given[count..]
  }

  claim if fails :not_utf8 { not is_utf8(given.trim_partial_char()) }
  claim if fails :too_much_undecided(_) { given.size > @max_held }
  claim never panics
  claim terminates

  bytes = concat([@held, chunk])
  text = bytes.trim_partial_char().utf8() else fail :not_utf8
  var masked = Masked {}
  (settled, before) = filter.mask_settled(text, @released, @before, edit masked)
  @hold(bytes, settled)
  @before = before
  masked
}

// Releases the first `settled` bytes, and holds the rest.
inline fn Stream.hold(edit self, bytes: [u8], settled: Size) fails StreamError {
  proved require settled <= bytes.size and @released + bytes.size <= max_message_size

  rest = bytes[settled..]
  if rest.size > @max_held { fail :too_much_undecided(@max_held) }
  @held = copy rest
  @released += settled
}

// Ends the message, and returns the rest of it.
pub fn Stream.finish(take self, filter: Filter) -> Masked fails StreamError {
  spec rest = (old self).pending()

  claim if is_utf8(rest) {
    succeeds
      and filter.rules.explain(result, rest, (old self).offset())
      and filter.are_right_after(
        result.reasons,
        rest,
        (old self).offset(),
        rest.size,
        (old self).edge(),
      )
  } else {
    fails :not_utf8
  }

  claim never panics
  claim terminates

  text = (take @held).into_text() else fail :not_utf8
  around = Surroundings { before: @before }
  if filter.minds_edges() { return filter.mask_by_edges(text, @released, around) }
  if filter.needs_labels(text) { return filter.mask_among_flags(text, @released, around) }
  filter.mask_owned(text, @released, around)
}

inline fn Filter.minds_edges(self) -> Bool {
  @tied is not none or @spaced is not none or @judge.numbers is not none
}

inline fn Filter.needs_labels(self, text: Str) -> Bool {
  claim result != @is_read_as_typed(text)

  @banned.alphabet.has_flags and flags.may_change(text)
}

inline fn Filter.last_safe_cut(self, text: Str) -> Size {
  proved require @is_read_as_typed(text)
  claim text.is_boundary(result)
  claim @is_safe_cut(text, result)

  @cutter.last_safe_cut(text, @banned, @allowed.words)
}

fn Filter.last_cut_among_flags(self, text: Str, before: Before) -> Size {
  proved require @banned.alphabet.has_flags and not text.is_empty()
  claim text.is_boundary(result) and @is_safe_cut(text, result)
  claim never panics
  claim terminates

  known = flags.known_size(text)
  proof @reads_part(text, 0, known)
  cut = @cut_by_walking(flags.labeled(text[..known]), text, before)

  // A flag is one character, so this never happens. But `unicode` doesn't claim that.
  if flags.is_split(text, cut) { 0 } else { cut }
}

// The last safe cut in any text, which no spaced match crosses either. It's before any match
// that may or may not turn out to be in a plain number.
inline fn Filter.last_cut(self, text: Str, before: Before) -> Size {
  claim text.is_boundary(result) and @is_safe_cut(text, result)

  if @needs_labels(text) { return @last_cut_among_flags(text, before) }
  if (@spaced is none and @judge.numbers is none) or text.is_empty() { return @last_safe_cut(text) }
  @cut_by_walking(text, text, before)
}

fn Filter.cut_by_walking(self, reading: Str, text: Str, before: Before) -> Size {
  proved require not text.is_empty() and utf8.lines_up(reading, text)
  claim reading.is_boundary(result) and @is_safe_as_read(reading, result)
  claim never panics
  claim terminates

  var unbroken = if @spaced is some(spaced) {
    spaced.spans(reading, text, Surroundings { before })
  } else {
    Spans.new()
  }

  @judge.add_undecided(reading, text, Surroundings { before }, @banned, edit unbroken)
  @cutter.cut_by_walking(reading, text, unbroken, @banned, @allowed.words)
}

// Masks as much of the text as no later text could change, and returns how many bytes that is
// and how they end. `offset` is where the text starts in its message, just after `first_before`.
fn Filter.mask_settled(
  self,
  text: Str,
  offset: Size,
  first_before: Before,
  edit out: Masked,
) -> (Size, Before) {
  proved require offset + text.size <= max_message_size
  proved require out == Masked {}
  claim text.is_boundary(result.0) and @rules.explain(out, text[..result.0], offset)
  claim @are_final(out.reasons, text, offset, result.0, first_before, result.1)
  claim never panics
  claim terminates

  var done = 0, size = piece_size, before = first_before
  proof @starts_settled(text, offset, first_before)
  loop {
    invariant text.is_boundary(done)
      and @are_final(out.reasons, text, offset, done, first_before, before)
    decreases (text.size - done, max(text.size - size, 0))

    piece = text[done..].first_bytes(size)
    cut = @last_cut(piece, before)
    at_cut = @surroundings_of(cut, piece, before)
    part = @mask_part(piece[..cut], offset + done, Surroundings { ..at_cut, before })
    proof masking.joins_parts(out, part, text[..done + cut], done, offset, "{@rules.mask}")
    proof @stays_settled(
      out.reasons,
      part.reasons,
      text,
      offset,
      done,
      done + cut,
      done + piece.size,
      first_before,
      before,
      at_cut,
    )
    before = at_cut.before
    masking.append(edit out, part)
    if done + piece.size == text.size { return (done + cut, before) }

    // At least half of each piece is new, so even an endless match takes linear time.
    done += cut
    size = max(piece_size, 2 * (piece.size - cut))
  }
}

// What's on each side of a safe cut. It supposes that a letter follows the text. That changes no
// answer, since a match that depended on what follows would have been held back.
inline fn Filter.surroundings_of(self, cut: Size, text: Str, before: Before) -> Surroundings {
  proved require text.is_boundary(cut) and cut <= @known_size(text)
  claim @are_sides(result, @reading(text)[..@known_size(text)], cut, before)

  if not @minds_edges() { return Surroundings { before } }
  if not @needs_labels(text) { return @surroundings_as_read(cut, text, before) }
  known = flags.known_size(text)
  proof @reads_part(text, 0, known)
  @surroundings_as_read(cut, flags.labeled(text[..known]), before)
}

inline fn Filter.surroundings_as_read(
  self,
  cut: Size,
  reading: Str,
  before: Before,
) -> Surroundings {
  proved require reading.is_boundary(cut)
  claim @are_sides(result, reading, cut, before)

  around = Surroundings { before, after: :word }
  if @judge.numbers is none { return around.of_byte(reading, cut, @banned.alphabet) }
  numbers.surroundings_of(reading, cut, around, @banned.alphabet)
}

// Masks a part of a message that no match reaches out of.
inline fn Filter.mask_part(self, text: Str, offset: Size, around: Surroundings) -> Masked {
  proved require offset + text.size <= max_message_size
  claim @rules.explain(result, text, offset)
  claim @are_right_in(result.reasons, text, offset, text.size, around)

  if @minds_edges() {
    @mask_by_edges(text, offset, around)
  } else {
    @mask_untied(text, offset, around)
  }
}

// Does that for a filter that minds edges. Ties and spaced words never take a mask from an entry
// that has no tie.
fn Filter.mask_by_edges(self, text: Str, offset: Size, around: Surroundings) -> Masked {
  proved require offset + text.size <= max_message_size
  claim @rules.explain(result, text, offset)
  claim @are_right_in(result.reasons, text, offset, text.size, around)
  claim never panics
  claim terminates

  untied = @mask_untied(text, offset, around)
  added = if @needs_labels(text) {
    @reasons_by_edges(flags.labeled(text), text, offset, around)
  } else {
    @reasons_by_edges(text, text, offset, around)
  }

  if untied.reasons.is_empty() and added.is_empty() { return untied }
  all = untied.reasons.filter(reason => tie_at(@banned_ties, reason.entry) == :untied) + added
  spec apart = all
  reasons = masking.join_overlaps(all)
  proof @joins_rightly(untied.reasons, apart, reasons, @reading(text), offset, around)
  Masked { text: masking.with_masks(text, offset, reasons, @mask_char), reasons }
}

// The reasons for the matches that a tie bears on, and for the spaced ones.
fn Filter.reasons_by_edges(
  self,
  reading: Str,
  text: Str,
  offset: Size,
  around: Surroundings,
) -> List<Reason> {
  proved require reading == @reading(text) and offset + text.size <= max_message_size
  claim masking.are_in(result, text, offset) and @rules.are_named_by(result)
  claim every reason in result {
    @rules.may_be_by_edges(reason) or @has_cause(reason, reading, offset)
  }

  claim never panics
  claim terminates

  var matches = List<Match>(), reasons = List<Reason>()
  if @tied is some(tied) { matches = tied.find(reading, text, around, @banned) }

  if @spaced is some(spaced) { matches.append(spaced.find(reading, text, around, @banned)) }
  for found in matches {
    reason = @reason_for(found, offset)
    proof if not @rules.may_be_by_edges(reason) { @explains_untied(reason, found, reading, offset) }
    reasons.push(reason)
  }

  reasons
}

// Masks such a part as if no entry had a tie.
inline fn Filter.mask_untied(self, text: Str, offset: Size, around: Surroundings) -> Masked {
  proved require offset + text.size <= max_message_size
  claim @rules.explain(result, text, offset)
  claim @are_right_in(result.reasons, text, offset, text.size, around)

  if @needs_labels(text) { return @mask_among_flags(text, offset, around) }
  proof masking.is_unchanged_without_reasons(text, text, offset, "{@rules.mask}")
  matches = @find(text, around)
  proof if matches.is_empty() { @explains_matches([], [], text, offset, around) }
  if matches.is_empty() {
    Masked { text }
  } else {
    @hide(text, text, matches, offset, proof_only(around))
  }
}

// Does the same for a text that needs no labels, and returns it if there's nothing to hide.
inline fn Filter.mask_owned(self, take text: Text, offset: Size, around: Surroundings) -> Masked {
  proved require offset + text.size <= max_message_size and @is_read_as_typed(text)
  claim @rules.explain(result, old text, offset)
  claim @are_right_in(result.reasons, old text, offset, old text.size, around)

  proof masking.is_unchanged_without_reasons(text, text, offset, "{@rules.mask}")
  matches = @find(text, around)
  proof if matches.is_empty() { @explains_matches([], [], text, offset, around) }
  if matches.is_empty() {
    Masked { text }
  } else {
    @hide(text, text, matches, offset, proof_only(around))
  }
}

fn Filter.mask_among_flags(self, text: Str, offset: Size, around: Surroundings) -> Masked {
  proved require offset + text.size <= max_message_size and @banned.alphabet.has_flags
  claim @rules.explain(result, text, offset)
  claim @are_right_in(result.reasons, text, offset, text.size, around)

  labeled = flags.labeled(text)
  @hide(text, labeled, @find(labeled, around), offset, proof_only(around))
}

// Returns the shortest matches that are to be hidden if ties are disregarded. Those are the ones
// that no allowed word or plain number spares, and the ones that are put back since it took a
// separator's lookalike to spare them.
fn Filter.find(self, text: Str, around: Surroundings) -> List<Match> {
  claim @banned.are_valid(result, text)
    and @banned.are_shortest(result, text)
    and are_ordered(result)
  claim @has_all(result, text, around)
  claim every found in result { @is_blamed(found, text) }
  claim never panics
  claim terminates

  shortest = @banned.shortest_matches(text, @verbatim)
  if shortest.is_empty() { return shortest }
  spec all = shortest
  hidden = @judge.to_hide(shortest, text, Edges { around }, @banned, @banned.alphabet)
  proof @spares_rightly(hidden, all, text, around)
  hidden
}

// Masks the matches that were found in the reading of a text, and gives their reasons.
fn Filter.hide(
  self,
  text: Str,
  reading: Str,
  take matches: List<Match>,
  offset: Size,
  around: ProofOnly<Surroundings>,
) -> Masked {
  proved require reading == @reading(text)
  proved require @banned.are_valid(matches, reading) and offset + text.size <= max_message_size
  proved require are_ordered(matches) and @banned.are_shortest(matches, reading)
  proved require @has_all(matches, reading, around)
  proved require every found in matches { @is_blamed(found, reading) }
  claim @rules.explain(result, text, offset)
  claim @are_right_in(result.reasons, text, offset, text.size, around)
  claim never panics
  claim terminates

  @banned.stretch(reading, text, edit matches)
  var reasons = List<Reason>()
  for index, found in matches {
    invariant reasons.size == index
      and every done in 0..index { @is_reason_for(reasons[done], matches[done], offset) }
    invariant masking.are_in(reasons, text, offset)
    invariant @rules.are_named_by(reasons)

    reasons.push(@reason_for(found, offset))
  }

  if reasons.size > 1 {
    reasons.sort_by(reason => (reason.start, reason.end, reason.entry))
  }

  prove every found in matches {
    any reason in reasons { @is_reason_for(reason, found, offset) }
  }

  prove every reason in reasons {
    any found in matches { @is_reason_for(reason, found, offset) }
  }

  proof @explains_matches(reasons, old matches, reading, offset, around)

  Masked { text: masking.with_masks(text, offset, reasons, @mask_char), reasons }
}

inline fn Filter.reason_for(self, found: Match, offset: Size) -> Reason {
  proved require found.word < @entries.size
  proved require found.start < found.end and offset + found.end <= max_message_size

  word = @spellings[@bounds[found.word]..@bounds[found.word + 1]]
  Reason { entry: @entries[found.word], word, start: offset + found.start, end: offset + found.end }
}
