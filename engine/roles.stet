// Works out what the rules say about each character: whether it's a separator, and which letters it
// stands for. Characters are case-folded here.

import unicode
import ./alphabet { Letter, is_ignored }
import ./flags { Half }
import ./nations { black_flag }

// Only a separator has `own_letters`, so that any other letter can share a symbol with its
// lookalikes.
pub data Role {
  is_separator: Bool = false,
  letters: List<Letter> = [],
  own_letters: List<Letter> = [],
}

pub fn Role.is_plain(self) -> Bool { not @is_separator and @letters.size == 1 }

fn Role.add_letters(edit self, letters: [Letter]) {
  @letters.extend(letters)
  @letters.sort()
  @letters.dedup()
}

// `letters` has the number of each character that the entries are spelled with.
pub fn find_roles(
  separators: Str,
  letters: Map<Char, Letter>,
  lookalikes: [(Char, Text)],
) -> Map<Char, Role> {
  if letters.keys().any(flags.is_label) { return roles_with_flags(separators, letters, lookalikes) }
  spells = Map.of(letters.entry_list(), entry => (entry.key, List.filled(1, entry.value)))
  ordinary_roles(separators, spells, lookalikes)
}

// `spells` has the letters that each character is by itself.
fn ordinary_roles(
  separators: Str,
  spells: Map<Char, List<Letter>>,
  lookalikes: [(Char, Text)],
) -> Map<Char, Role> {
  var roles = Map<Char, Role>()
  for char, spelled in spells { roles[char] = Role { letters: spelled } }
  for char in folded_chars(separators) {
    edit role = roles.get_or_insert(char, Role {})
    (role.is_separator, role.own_letters) = (true, role.letters)
  }

  for (char, stands_for) in lookalikes {
    edit role = roles.get_or_insert(unicode.fold_char(char), Role {})
    for letter in folded_chars(stands_for) {
      if spells.get(letter) is some(spelled) { role.add_letters(spelled) }
    }
  }

  roles
}

fn folded_chars(text: Str) -> List<Char> {
  text.char_list().filter(char => not is_ignored(char)).map(unicode.fold_char)
}

// The rest is for entries that have flags, and so have labels among their letters. A label's role
// starts as that of the code point that it replaces, so the ordinary roles come first.
fn roles_with_flags(
  separators: Str,
  letters: Map<Char, Letter>,
  lookalikes: [(Char, Text)],
) -> Map<Char, Role> {
  // A flag letter spells its half of each flag that the entries have.
  halves = flags.halves()
  var spells = Map<Char, List<Letter>>()
  for char, letter in letters {
    spells.get_or_insert(halves.get(char)?.letter else char, []).push(letter)
  }

  var roles = ordinary_roles(separators, spells, lookalikes)
  add_nation_lookalikes(edit roles, letters, lookalikes)
  add_halves(edit roles, letters.keys(), halves)
  add_nations(edit roles, letters)
  roles
}

// A lookalike that's listed for a nation's flag stands for that flag's label.
fn add_nation_lookalikes(
  edit roles: Map<Char, Role>,
  letters: Map<Char, Letter>,
  lookalikes: [(Char, Text)],
) {
  nation_labels = flags.nation_labels()
  for (char, stands_for) in lookalikes {
    edit role = roles.get_or_insert(unicode.fold_char(char), Role {})
    for label in flags.labeled(stands_for).chars {
      if nation_labels.has(label) and letters.get(label) is some(letter) {
        role.add_letters([letter])
      }
    }
  }
}

// Half of a flag does all that its flag letter does, except to stand for any of a different flag.
// `chars` has each letter's character.
fn add_halves(edit roles: Map<Char, Role>, chars: [Char], halves: Map<Char, Half>) {
  flag_of_letter = chars.map(char => halves.get(char)?.flag)
  for label, half in halves {
    var role = roles.get(half.letter) else Role {}
    role.letters.retain(letter => {
      not flags.is_label(chars[letter]) or flag_of_letter[letter] == half.flag
    })

    roles[label] = role
  }
}

// The black flag stands for no other flag. A nation's does all that it does, and spells itself.
fn add_nations(edit roles: Map<Char, Role>, letters: Map<Char, Letter>) {
  chars = letters.keys()
  edit plain = roles.get_or_insert(black_flag, Role {})
  plain.letters.retain(letter => not flags.is_label(chars[letter]))
  for label in flags.nation_labels() {
    var role = roles[black_flag]
    if letters.get(label) is some(letter) {
      role.letters.push(letter)
      if role.is_separator { role.own_letters.push(letter) }
    }

    roles[label] = role
  }
}
