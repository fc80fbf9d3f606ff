// Every character that leaves no ink, going by what Unicode says of it.
pub fn inkless() -> List<Char> {
  var found: List<Char> = ['\u{2800}']  // Braille's blank is listed as a symbol.
  for code in 1..=0x10FFFF {
    character = Char.of(u32(code)) else continue
    if unicode.category(character) is :private_use | :unassigned
        and not unicode.is_default_ignorable(character) {
      continue
    }

    if not unicode.is_printable(character)
        or character.is_space()
        or unicode.is_default_ignorable(character) {
      found.push(character)
    }
  }

  found
}

test "no character that leaves no ink makes a new name, wherever it's put" {
  for (before, after) in [("", "silk"), ("si", "lk"), ("raw ", "silk"), ("ｶ", "ﾞｰｾﾞ"), ("絹", "")] {
    key = name_key("{before}{after}")
    for character in inkless() { expect name_key("{before}{character}{after}") == key }
  }
}

test "a name needs a character that leaves ink, and one is enough" {
  for character in inkless() {
    expect Name.of("{character}") is none and Name.of(" {character}{character} ") is none
    expect Name.of("{character}絹") is not none
  }
}

// The last three are a digit, a hyphen, and one that a school might define for a rare kanji.
const inked: List<Char> = ['a', 'b', 'é', 'e', '絹', '紬', 'カ', 'ガ', 'ー', '2', '-', '\u{E000}']
type Inked = Int where 0 <= it < 12

test "names that read differently have different keys" (a: List<Inked>, b: List<Inked>) {
  expect (name_key(spelled(a)) == name_key(spelled(b))) == (a == b)
  for extra in inked {
    expect name_key("{spelled(a)}{extra}") != name_key(spelled(a))
  }
}

fn spelled(letters: [Inked]) -> Text { letters.map(at => "{inked[at]}").join("") }
