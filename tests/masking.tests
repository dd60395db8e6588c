import wordmask { Filter, Reason, Rules }

fn rules() -> Rules {
  Rules {
    banned: ["hell", "ass", "shit", "asshat", "go die", "дурак", "🖕"],
    lookalikes: [('1', "il"), ('!', "i"), ('3', "e"), ('@', "a"), ('$', "s"), ('е', "e")],
  }
}

fn shown(message: Str) -> Text { Filter.new(rules()).mask(message).text }

test shown {
  ""                   => ""
  "good game, all"     => "good game, all"
  "what the hell?"     => "what the ****?"
  "HeLL and ДУРАК"     => "**** and *****"
  "h311 sh1t @$$ hЕll" => "**** **** *** ****"
  "sshhiiiitt!"        => "**********!"
  "..s.h-i...t.."      => "..*********.."
  "s....hit"           => "s....hit"
  "$.H.1.!.i.T"        => "***********"
  "as hel sit"         => "as hel sit"
  "this hit was sad"   => "this hit was sad"
  "shit-talk"          => "****-talk"
  "just g.o   d13!"    => "just *********!"
}

test "a mask covers whole characters" {
  expect shown("é he\u{301}ll\u{301}\u{302} é") == "é **** é"
  expect shown("a🖕🏽b") == "a*b"
  expect shown("\u{200b}he\u{200b}ll\u{200b}\r\n") == "\u{200b}*****\u{200b}\r\n"
}

test "each match names its entry and its bytes, even where matches overlap" {
  masked = Filter.new(rules()).mask("é @sshat, дурак")
  expect masked.text == "é ******, *****"
  expect masked.reasons == [
    Reason { entry: 1, word: "ass", start: 3, end: 6 },
    Reason { entry: 3, word: "asshat", start: 3, end: 9 },
    Reason { entry: 5, word: "дурак", start: 11, end: 21 },
  ]
}

test "the caller chooses the separators, how many, and the mask" {
  filter = Filter.new(Rules { ..rules(), separators: " !", max_separators: 1, mask: '█' })
  expect filter.mask("h e l l, h  ell, h.ell, s!h!!t").text == "███████, h  ell, h.ell, ██████"
  expect Filter.new(Rules { ..rules(), max_separators: 0 }).mask("h.ell hell").text == "h.ell ****"
}

test "an empty list hides nothing" {
  expect Filter.new(Rules { banned: [] }).mask("hell").text == "hell"
}

test "rules that couldn't work are refused" {
  expect Filter.new(Rules { banned: ["ok", ""] }) fails :no_letters("")
  expect Filter.new(Rules { banned: ["\u{200b}"] }) fails :no_letters("\u{200b}")
  expect Filter.new(Rules { banned: ["я".repeat(64)] }) succeeds
  expect Filter.new(Rules { banned: ["я".repeat(65)] }) fails :too_long(_)
  expect Filter.new(Rules { banned: [], lookalikes: [('\u{ad}', "a")] }) fails :invisible_lookalike(
    '\u{ad}'
  )
}
