// What people call a couple, a supplier, a service or a reference.
import unicode

// Only `typed` is saved. The keys are worked out once, as the name is read, because matching
// compares each pair of stays. Names are matched by `loose_key`. It's a field beside `key` since
// saved/ holds each field of a saved type to the value that it has always been read as.
pub type Name { typed: Text, key: Text, loose_key: Text }

pub Name is Shown {
  fn text(self) -> Text { @typed }
}

pub Name is FromText {
  misfit = "must have 1 to 100 characters, none of them NUL"

  fn read(text: Str) -> Name? {
    if text.char_count() > 100 or unicode.trim(text).is_empty() { return none }
    if text.has(0) { return none }  // Postgres can't store it.

    key = unicode.name_key(text)
    Name { typed: text, key, loose_key: loosened(key) }
  }
}

// Suppliers seldom spell a name just as the planner did, and text that's pasted from mail differs
// in ways that can't be seen. `key` has no case, and this drops the other differences in NOTES.md.
fn loosened(key: Str) -> Text {
  var visible = ""
  for char in key.chars {
    if not is_invisible(char) { visible.push_char(char) }
  }

  // In NFD each accent is a character, which follows the letter that it's on.
  var loose = "", letter = Char(' ')
  for char in unicode.nfd(visible).chars {
    if unicode.category(char) is not :nonspacing_mark {
      letter = match char {
        'ı' => 'i'
        '’' => '\''
        else => char
      }

      loose.push_char(letter)
    } else if not is_ignored_on(letter, char) {
      loose.push_char(char)
    }
  }

  unicode.words(loose).join(" ")
}

fn is_invisible(char: Char) -> Bool {
  unicode.is_default_ignorable(char) or (unicode.category(char) is :control and not char.is_space())
}

// Greek capitals drop their accents, and a Turkish İ is an I with a dot above.
fn is_ignored_on(letter: Char, accent: Char) -> Bool {
  unicode.script(letter) is :greek or (letter == 'i' and accent == '\u{307}')
}

pub fn Name.matches(self, other: Name) -> Bool { @loose_key == other.loose_key }
