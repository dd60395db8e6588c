// Checks some rules, and makes a filter from them.

part of wordmask

pub fn Filter.new(rules: Rules) -> Filter fails BadRule {
  claim if succeeds { result.rules == rules }

  for (symbol, _) in rules.lookalikes {
    if alphabet.is_ignored(symbol) { fail :invisible_lookalike(symbol) }
  }

  (labeled_banned, labeled_allowed) =
    (rules.banned.map(flags.labeled), rules.allowed.map(flags.labeled))
  spelled = labeled_banned.join("") + labeled_allowed.join("")
  symbols = Alphabet.new(rules.separators, spelled, rules.lookalikes)
  listed = read_words(symbols, rules.banned)
  order = listed.sorted_indexes((a, b) => a < b)
  banned_words = order.map(entry => listed[entry])
  banned = Locator.new(banned_words, rules.max_separators, symbols)
  allowed_words = read_words(symbols, rules.allowed)
  list = AllowedList { spellings: labeled_allowed, words: allowed_words, ties: rules.allowed_ties }
  usual = list.allowances(banned)

  strict_locator = banned.strict_form(banned_words)
  var spaced: Spaced? = none, uncut = List<Word>()
  if rules.spaced_words {
    with_spaces = Alphabet.new(rules.separators + edges.spaces, spelled, rules.lookalikes)
    literal = literal_for_numbers(rules, rules.separators + edges.spaces, spelled)
    finder = Spaced.new(banned_words, with_spaces, list, banned, strict_locator, literal)
    uncut = list.only_for_spaced(banned, finder.banned)
    spaced = finder
  }

  strictly = strict_locator.map(locator => Frozen.of(read_strictly(rules, list, locator)))
  number_sparer = literal_for_numbers(rules, rules.separators, spelled)
    .map(literal => Frozen.of(NumberSparer.new(banned, banned_words, literal)))
  quick = Frozen.of(Exceptions.new(usual, banned, uncut))
  usual_judge = Judge { allowed: Allowed { exceptions: quick }, numbers: number_sparer, strictly }
  tied = read_ties(rules, order, usual, banned, usual_judge)
  (spellings, bounds) = join_spellings(rules.banned, order)
  filter = Filter {
    rules: proof_only(rules),
    listed: proof_only(listed),
    allowed_list: proof_only(list),
    entries: order.map(entry => u32(entry)),
    spellings,
    bounds,
    mask_char: rules.mask,
    allowed: quick,
    judge: usual_judge,
    verbatim: Verbatim.new(list.spellings, list.words, symbols),
    cutter: Cutter.new(banned_words, usual.map(allowance => allowance.word) + uncut, banned),
    banned,
    banned_ties: rules.banned_ties,
    tied,
    spaced,
  }

  // If i and l stand for each other, allowing "hell" would lift a ban on "heil".
  for entry, word in rules.banned {
    is_hidden = filter.mask(word).reasons.any(reason => reason.entry == entry)
    if not is_hidden and not list.words.has(listed[entry]) { fail :reads_as_allowed(word) }
  }

  filter
}

// The alphabet that tells which matches lookalikes spell, if plain numbers are spared.
fn literal_for_numbers(rules: Rules, separators: Str, spelled: Str) -> Alphabet? {
  if rules.plain_numbers { literal_alphabet(separators, spelled, rules.lookalikes) } else { none }
}

// The entries as one text in this order, and the bounds between them.
fn join_spellings(banned: [Text], order: [Int]) -> (Text, List<Size>) {
  proved require every entry in order { 0 <= entry < banned.size }
  claim result.1.size == order.size + 1
  claim every n in 0..order.size {
    has_at(result.0, result.1[n], result.1[n + 1], banned[order[n]])
  }

  var spellings = "", bounds = List.filled(order.size + 1, Size(0))
  for word, entry in order {
    spellings.add(banned[entry])
    bounds[word + 1] = spellings.size
  }

  (spellings, bounds)
}

// Returns none if no entry has a tie. The locator's word n is the banned entry `order[n]`.
fn read_ties(
  rules: Rules,
  order: [Int],
  usual: [Allowance],
  banned: Locator,
  usual_judge: Judge,
) -> Tied? {
  proved require order.size == banned.words.word_count
    and usual_judge.is_for(banned, banned.alphabet)
  claim if result is some(tied) {
    tied.is_for(banned)
      and tied.ties == order.map(entry => tie_at(rules.banned_ties, entry))
      and tied.judge.allowed.has_just_untied(usual)
      and identical(tied.judge.strictly, usual_judge.strictly)
  }

  if not rules.has_ties() { return none }
  Tied.new(order.map(entry => tie_at(rules.banned_ties, entry)), usual, banned, usual_judge)
}

fn Rules.has_ties(self) -> Bool { (@banned_ties + @allowed_ties).any(tie => tie != :untied) }

// `banned` is the strict form of the locator.
fn read_strictly(rules: Rules, list: AllowedList, banned: Locator) -> Strict {
  claim identical(result.banned, banned) and result.allowed.is_for(banned, banned.alphabet)
  claim result.allowed.has_untied(list, banned)

  all = list.allowances(banned)
  if rules.has_ties() { return Strict.new(banned, Allowed.keeping_ties(all, banned)) }
  Strict.new(banned, Allowed { exceptions: Frozen.of(Exceptions.new(all, banned)) })
}

fn read_words(symbols: Alphabet, entries: [Text]) -> List<Word> fails BadRule {
  claim if succeeds { are_spelled(result, entries, symbols) }

  var words = List<Word>()
  for entry in entries {
    word = symbols.spell(flags.labeled(entry)) else panic("the alphabet was made from every entry")
    if word.is_empty() { fail :no_letters(entry) }
    if word.size > max_letters { fail :too_long(entry) }
    if edges.is_padded(entry) { fail :padded(entry) }
    if nations.has_unknown_flag(entry) { fail :unknown_flag(entry) }
    words.push(word)
  }

  words
}
