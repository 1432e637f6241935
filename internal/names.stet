// The names of ways and places. A blank name means that there isn't one.
import unicode

pub fn is_named(name: Str) -> Bool { not unicode.trim(name).is_empty() }

pub fn is_same_name(a: Str, b: Str) -> Bool { is_named(a) and (a == b or key(a) == key(b)) }

// Finds whether a name is the same as one of many, without comparing it with each in turn.
pub type NameSet { keys: Set<Text> = Set() }

pub fn NameSet.new() -> NameSet { NameSet {} }

pub fn NameSet.is_empty(self) -> Bool { @keys.is_empty() }

pub fn NameSet.has(self, name: Str) -> Bool { @keys.has(key(name)) }

// A blank name isn't added, since it isn't the same as any other.
pub fn NameSet.add(edit self, name: Str) {
  if is_named(name) { @keys.add(key(name)) }
}

// Returns what a name is compared by. Case and surrounding spaces are ignored, and any white space
// within it is one space, since those wouldn't tell two signs apart.
fn key(name: Str) -> Text {
  if is_plainly_spaced(name) { return unicode.name_key(name) }
  unicode.name_key(unicode.words(name).join(" "))
}

// Says whether a name is ASCII with only single spaces. Most are, and taking them apart is slow.
fn is_plainly_spaced(name: Str) -> Bool {
  var previous: u8 = 0
  for byte in name.bytes {
    if byte is not ' '..='~' or (byte == ' ' and previous == ' ') { return false }
    previous = byte
  }

  true
}
