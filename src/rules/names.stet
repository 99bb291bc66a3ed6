// What people call a couple, a supplier, a service or a reference.
import unicode

// The key is worked out once, as the name is read, because matching compares each pair of stays.
pub type Name { typed: Text, key: Text }

pub Name is Shown {
  fn text(self) -> Text { @typed }
}

pub Name is FromText {
  misfit = "must have 1 to 100 characters, none of them NUL"

  fn read(text: Str) -> Name? {
    if text.char_count() > 100 or unicode.trim(text).is_empty() { return none }
    if text.has(0) { return none }  // Postgres can't store it.

    Name { typed: text, key: unicode.name_key(text) }
  }
}

// Suppliers seldom spell a name just as the planner did, so case and outer spaces are ignored.
pub fn Name.matches(self, other: Name) -> Bool { @key == other.key }
