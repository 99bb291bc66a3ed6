import ./samples { named }

expect named("Île Coral").matches(named(" île CORAL "))
expect not named("Coral Isle").matches(named("Coral Isles"))
expect "{named(" Coral ")}" == " Coral "
expect Name.read(" ") is none and Name.read("é".repeat(101)) is none
expect Name.read("é".repeat(100)) is not none

// Each row has the ways to type one letter or mark, and no two rows are the same one.
const letters: List<List<Text>> = [
  ["i", "I", "ı", "İ", "I\u{307}", "i\u{307}"],
  ["í", "Í", "i\u{301}", "ı\u{301}"],
  ["z", "Z"],
  ["ż", "Ż", "z\u{307}", "z\u{200b}\u{307}"],
  ["o", "O"],
  ["ô", "Ô", "o\u{302}"],
  ["ο", "Ο", "ό", "Ό", "ὄ", "ο\u{301}"],  // Greek
  ["ι", "Ι", "ί", "Ϊ", "ΐ", "ῖ"],
  ["σ", "Σ", "ς"],
  ["и", "И"],
  ["й", "Й", "и\u{306}"],
  ["'", "’"],
  ["‘"],
  ["-"],
  ["1"],
]

const spaces: List<Text> = [" ", "  ", "\u{a0}", "\t", "\r\n", "\u{202f}\u{3000}", " \u{200b} "]

const invisibles: List<Text> = [
  "",
  "\u{200b}",
  "\u{200d}",
  "\u{200e}",
  "\u{ad}",
  "\u{2060}",
  "\u{feff}",
  "\u{7f}",
]

type Letter = Int where 0 <= it < 15
type Way = Int where 0 <= it < 168

// What's meant: a letter, and whether a space comes before it.
data Sign { letter: Letter, is_spaced: Bool }
type Signs = List<Sign> where 1 <= it.size <= 6

// One way to type them, which may have spaces at either end, and invisible characters anywhere.
fn typed(signs: Signs, ways: [Way; 7]) -> Name {
  var text = ""
  for at, sign in signs {
    (way, forms) = (ways[at], letters[sign.letter])
    if sign.is_spaced { text.add(spaces[way % spaces.size]) }
    text.add(invisibles[way % invisibles.size] + forms[way % forms.size])
  }

  if ways[6] % 3 == 1 { text.add(spaces[ways[6] % spaces.size]) }
  named(text + invisibles[ways[6] % invisibles.size])
}

test "two names match just when they mean the same letters and inner spaces" (
  signs: Signs,
  other: Sign,
  ways: [Way; 7],
  other_ways: [Way; 7],
) {
  name = typed(signs, ways)
  expect name.matches(typed(signs, other_ways))

  for at, sign in signs {
    var altered = copy signs
    altered[at] = other
    is_same = other.letter == sign.letter and (at == 0 or other.is_spaced == sign.is_spaced)
    expect name.matches(typed(altered, other_ways)) == is_same
  }
}

// No character above these has a case.
test "every character matches its other cases, and its decomposed form" {
  for code in 1..0x2_0000 {
    text = "a{Char.of(u32(code)) else continue}a"
    for other in [unicode.upper(text).lower_ascii(), unicode.lower(text), unicode.nfd(text)] {
      if other != text { expect named(text).matches(named(other)) }
    }
  }
}
