// Makes a filter from some rules.

part of wordmask

pub fn Filter.new(rules: Rules) -> Filter fails BadRule {
  claim if succeeds { result.rules == rules }

  lists = read_lists(rules)
  filter = assemble(rules, lists)
  check_none_reads_as_allowed(rules, lists, filter)
  filter
}

// Both lists as letters of one alphabet, which was made from the text `spelled`.
data Lists { spelled: Text, alphabet: Alphabet, banned: List<Word>, allowed: AllowedList }

// Refuses any entry or lookalike that's wrong by itself.
fn read_lists(rules: Rules) -> Lists fails BadRule {
  claim if succeeds { result.are_of(rules) }

  for (symbol, _) in rules.lookalikes {
    if alphabet.is_ignored(symbol) { fail :invisible_lookalike(symbol) }
  }

  spellings = rules.allowed.map(flags.labeled)
  spelled = rules.banned.map(flags.labeled).join("") + spellings.join("")
  symbols = Alphabet.new(rules.separators, spelled, rules.lookalikes)
  banned = read_words(symbols, rules.banned)
  words = read_words(symbols, rules.allowed)
  Lists {
    spelled,
    alphabet: symbols,
    banned,
    allowed: AllowedList { spellings, words, ties: rules.allowed_ties },
  }
}

fn read_words(symbols: Alphabet, entries: [Text]) -> List<Word> fails BadRule {
  claim if succeeds { are_spelled(result, entries, symbols) }

  var words = List<Word>()
  for entry in entries {
    word = symbols.spell(flags.labeled(entry)) else panic("the alphabet was made from every entry")
    if word.is_empty() { fail :no_letters(entry) }
    if word.size > max_letters { fail :too_long(entry) }
    if edges.is_padded(entry) { fail :padded(entry) }
    if nations.has_unknown_flag(entry) { fail :unknown_flag(entry) }
    words.push(word)
  }

  words
}

// If i and l stand for each other, allowing "hell" would lift a ban on "heil".
fn check_none_reads_as_allowed(rules: Rules, lists: Lists, filter: Filter) fails BadRule {
  for entry, word in rules.banned {
    is_hidden = filter.mask(word).reasons.any(reason => reason.entry == entry)
    if not is_hidden and not lists.allowed.words.has(lists.banned[entry]) {
      fail :reads_as_allowed(word)
    }
  }
}

// Each optional feature is made by one of the functions below, which returns none if the rules
// don't use it.
fn assemble(rules: Rules, lists: Lists) -> Filter {
  proved require lists.are_of(rules)
  claim result.rules == rules

  order = lists.banned.sorted_indexes((a, b) => a < b)
  words = order.map(entry => lists.banned[entry])
  banned = Locator.new(words, rules.max_separators, lists.alphabet)
  strictly = make_strict(rules, lists, words, banned)
  spaced = make_spaced(rules, lists, words, banned, strictly)

  allowances = lists.allowed.allowances(banned)
  uncut = if spaced is some(finder) {
    lists.allowed.only_for_spaced(banned, finder.banned)
  } else {
    []
  }

  (spellings, bounds) = join_spellings(rules.banned, order)
  Filter {
    rules: proof_only(rules),
    listed: proof_only(lists.banned),
    allowed_list: proof_only(lists.allowed),
    entries: order.map(entry => u32(entry)),
    spellings,
    bounds,
    mask_char: rules.mask,
    banned_ties: rules.banned_ties,
    tied: make_tied(rules, order, allowances, banned),
    spaced,
    judge: Judge { numbers: make_number_sparer(rules, lists, words, banned), strictly },
    allowed: Allowed { exceptions: Exceptions.new(allowances, banned, uncut) },
    verbatim: Verbatim.new(lists.allowed.spellings, lists.allowed.words, lists.alphabet),
    cutter: Cutter.new(words, allowances.map(allowance => allowance.word) + uncut, banned),
    banned,
  }
}

fn make_strict(rules: Rules, lists: Lists, words: [Word], banned: Locator) -> Strict? {
  proved require words == banned.words.words
  claim if result is some(second) {
    second.is_for(banned, banned.alphabet)
      and second.allowed.has_untied(lists.allowed, second.banned)
  }

  locator = try banned.strict_form(words)
  allowances = lists.allowed.allowances(locator)
  strict_allowed = if rules.has_ties() {
    Allowed.keeping_ties(allowances, locator)
  } else {
    Allowed { exceptions: Exceptions.new(allowances, locator) }
  }

  Strict.new(locator, strict_allowed)
}

fn make_spaced(
  rules: Rules,
  lists: Lists,
  words: [Word],
  banned: Locator,
  strictly: Strict?,
) -> Spaced? {
  proved require words == banned.words.words
  claim if result is some(finder) { rules.spaced_words and finder.is_for(banned) }

  if not rules.spaced_words { return none }
  separators = rules.separators + edges.spaces
  with_spaces = Alphabet.new(separators, lists.spelled, rules.lookalikes)
  Spaced.new(
    words,
    with_spaces,
    lists.allowed,
    banned,
    strictly,
    literal_for_numbers(rules, lists, separators),
  )
}

fn make_number_sparer(rules: Rules, lists: Lists, words: [Word], banned: Locator) -> NumberSparer? {
  proved require words == banned.words.words
  claim (result is not none) == rules.plain_numbers
  claim if result is some(sparer) { sparer.is_for(banned) }

  NumberSparer.new(banned, words, try literal_for_numbers(rules, lists, rules.separators))
}

// The alphabet that tells which matches lookalikes spell, if plain numbers are spared.
fn literal_for_numbers(rules: Rules, lists: Lists, separators: Str) -> Alphabet? {
  if rules.plain_numbers {
    literal_alphabet(separators, lists.spelled, rules.lookalikes)
  } else {
    none
  }
}

// The locator's word n is the banned entry `order[n]`.
fn make_tied(rules: Rules, order: [Int], allowances: [Allowance], banned: Locator) -> Tied? {
  proved require order.size == banned.words.word_count
  claim if result is some(tied) {
    tied.is_for(banned)
      and tied.ties == order.map(entry => tie_at(rules.banned_ties, entry))
      and tied.allowed.has_just_untied(allowances)
  }

  if not rules.has_ties() { return none }
  Tied.new(order.map(entry => tie_at(rules.banned_ties, entry)), allowances, banned)
}

fn Rules.has_ties(self) -> Bool { (@banned_ties + @allowed_ties).any(tie => tie != :untied) }

// The entries as one text in this order, and the bounds between them.
fn join_spellings(banned: [Text], order: [Int]) -> (Text, List<Size>) {
  proved require every entry in order { 0 <= entry < banned.size }
  claim result.1.size == order.size + 1
  claim every n in 0..order.size {
    has_at(result.0, result.1[n], result.1[n + 1], banned[order[n]])
  }

  var spellings = "", bounds = List.filled(order.size + 1, Size(0))
  for word, entry in order {
    spellings.add(banned[entry])
    bounds[word + 1] = spellings.size
  }

  (spellings, bounds)
}
