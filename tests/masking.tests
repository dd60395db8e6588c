import wordmask { Filter, Reason, Rules }

fn rules() -> Rules {
  Rules {
    banned: ["hell", "ass", "shit", "asshat", "go die", "дурак", "🖕"],
    lookalikes: [('1', "il"), ('!', "i"), ('3', "e"), ('@', "a"), ('$', "s"), ('е', "e")],
  }
}

fn shown(message: Str) -> Text { Filter.new(rules()).mask(message).text }

test shown {
  ""                   => ""
  "good game, all"     => "good game, all"
  "what the hell?"     => "what the ****?"
  "HeLL and ДУРАК"     => "**** and *****"
  "h311 sh1t @$$ hЕll" => "**** **** *** ****"
  "sshhiiiitt!"        => "**********!"
  "..s.h-i...t.."      => "..*********.."
  "s....hit"           => "s....hit"
  "$.H.1.!.i.T"        => "***********"
  "as hel sit"         => "as hel sit"
  "this hit was sad"   => "this hit was sad"
  "shit-talk"          => "****-talk"
  "just g.o   d13!"    => "just *********!"
}

test "a mask runs to the word's end, even if lookalikes could have ended it sooner" {
  filter = Filter.new(Rules {
    banned: ["kill", "lick", "whore"],
    lookalikes: [('1', "il"), ('*', "aeiou")],
    mask: '#',
  })

  typed = each("k111ill", "k.i.11iill", "li1ick", "w*h*o*r*r*e")
  expect filter.mask("a {typed} b").text == "a {"#".repeat(typed.size)} b"
}

test "a mask covers whole characters" {
  expect shown("é he\u{301}ll\u{301}\u{302} é") == "é **** é"
  expect shown("a🖕🏽b") == "a*b"
  expect Filter.new(Rules { banned: ["ax"], lookalikes: [('\r', "x")] }).mask("a\r\nb").text
    == "**b"
  expect shown("\u{200b}he\u{200b}ll\u{200b}\r\n") == "\u{200b}*****\u{200b}\r\n"
}

test "a word is found under the marks that fancy-text sites put on its letters" {
  mark = each('\u{489}', '\u{483}', '\u{591}', '\u{6e3}', '\u{e49}', '\u{f19}')
  expect shown("oh h{mark}e{mark}l{mark}l{mark}!") == "oh ****!"
  expect shown("ду{mark}рак") == "*****"
}

test "a vowel mark still makes another word in its own script" {
  expect Filter.new(Rules { banned: ["कम"] }).mask("कम काम").text == "** काम"
}

test "a mark that's listed as a lookalike is read as one" {
  filter = Filter.new(Rules { banned: ["boob"], lookalikes: [('\u{e4d}', "o")] })
  expect filter.mask("b\u{e4d}\u{e4d}b").text == "**"
}

test "a script's marks hide a Latin word once it's in use, and as separators only if they're many" {
  rules = Rules { banned: ["hell", "कम"], allowed: ["hello"] }
  expect Filter.new(rules).mask("he\u{941}ll").reasons.is_empty()

  filter = Filter.new(Rules { ..rules, separators: ".\u{941}\u{93e}" })
  expect filter.mask("he{"\u{941}".repeat(3)}ll").text == "****"
  expect filter.mask("he{"\u{941}".repeat(4)}ll").reasons.is_empty()
  expect filter.mask("he\u{941}llo काम").text == "****o **"
}

test "lookalikes catch a Turkish capital, and an accent that's typed apart" {
  (rules, message) = (Rules { banned: ["shit", "cabr\u{f3}n"] }, "SHİT cabro\u{301}n cabron")
  expect Filter.new(rules).mask(message).text == message
  expect Filter.new(Rules { ..rules, lookalikes: [('İ', "i"), ('o', "\u{f3}")] }).mask(message).text
    == "**** ****** ******"
}

test "each match names its entry and its bytes, even where matches overlap" {
  masked = Filter.new(rules()).mask("é @sshat, дурак")
  expect masked.text == "é ******, *****"
  expect masked.reasons == [
    Reason { entry: 1, word: "ass", start: 3, end: 6 },
    Reason { entry: 3, word: "asshat", start: 3, end: 9 },
    Reason { entry: 5, word: "дурак", start: 11, end: 21 },
  ]
}

test "matches of one entry that share a character make one reason" {
  (word, message) = each(("👨", "👨\u{200d}❤\u{fe0f}\u{200d}👨"), ("चक", "चक\u{94d}चक"))
  expect Filter.new(Rules { banned: [word] }).mask(message).reasons
    == [Reason { entry: 0, word, start: 0, end: message.size }]
}

test "the caller chooses the separators, how many, and the mask" {
  filter = Filter.new(Rules { ..rules(), separators: " !", max_separators: 1, mask: '█' })
  expect filter.mask("h e l l, h  ell, h.ell, s!h!!t").text == "███████, h  ell, h.ell, ██████"
  expect Filter.new(Rules { ..rules(), max_separators: 0 }).mask("h.ell hell").text == "h.ell ****"
}

const built_in = Filter.new(rules()) catch _ { panic("these rules are accepted") }

test "a filter can be a constant, which is made when the program is built" {
  expect built_in.mask("what the h311").text == "what the ****"
}

test "an empty list hides nothing" {
  expect Filter.new(Rules { banned: [] }).mask("hell").text == "hell"
}

// Each of these would run out of time if a match were traced back, or extended, from every symbol.
test "long runs of matches take linear time" {
  n = 100_000
  filter = Filter.new(Rules { banned: ["hell", "aa", "🇦🇧", "🖕"], lookalikes: [('.', "l")] })
  expect filter.mask("he" + "l".repeat(n)).text == "*".repeat(n + 2)
  expect filter.mask("he" + ".".repeat(n)).text == "*".repeat(n + 2)
  expect filter.mask("a".repeat(n)).text == "*".repeat(n)
  expect filter.mask("🇦🇧".repeat(n)).text == "*".repeat(n)
  expect filter.mask("🖕\u{200d}".repeat(n)).text == "*"
}

test "a reading that many matches share is followed only once" {
  n = 30_000
  filter = Filter.new(Rules { banned: ["kill"], lookalikes: [('1', "kil")] })
  (run, masks) = ("1".repeat(n), "*".repeat(n))
  expect filter.mask("{run}{"i".repeat(n)}").text == masks + "i".repeat(n)
  expect filter.mask("{"i".repeat(n)}{run}").text == "i".repeat(n) + masks
  expect filter.mask("k{"i".repeat(n)}{run}{"i".repeat(n)}ll").text == "*{masks.repeat(3)}**"
}

test "a mask doesn't run on over a separator, or over letters that don't finish the word" {
  filter = Filter.new(Rules { banned: ["kill"], lookalikes: [('1', "il")] })
  expect filter.mask("ki11-illegal k111ing k111il").text == "****-illegal ****ing ****il"
}

test "a long run of invisible characters is passed only a few times" {
  n = 30_000
  invisible = each("\u{200b}", "\u{1}").repeat(n)
  filter = Filter.new(Rules { banned: ["aa"], allowed: ["aab"], lookalikes: [('1', "ac")] })
  typed = each("a", "1", "a1").repeat(n)
  expect filter.mask(typed + invisible + "z").text == "*".repeat(typed.size) + invisible + "z"
  expect filter.mask(invisible + typed + "b").text == invisible + typed + "b"
}
