import ./flags
import ./samples { letters }

fn classes_of_letters(entries: Str) -> List<Class> {
  alphabet =
    Alphabet.new(".", letters.repeat(3) + flags.labeled(entries), [('1', "il"), ('🇦', "a")])
  classes = Classes.new(alphabet)
  letters.bytes.map(byte => classes.of_symbol[alphabet.of_ascii(byte)])
}

// If they crowded the letters together, the sieve would let much of ordinary chat through.
test "flags in the lists don't move any letter to another class" {
  expect classes_of_letters("🇦🇺🇦🇹🇺🇸🇺🇦🇸🇪🇪🇸🇹🇷🇷🇺") == classes_of_letters("")
}
