// The names of ways and places. A blank name means that there isn't one.
import unicode

pub fn is_named(name: Str) -> Bool { not unicode.trim(name).is_empty() }

// Case and surrounding spaces are ignored, since they wouldn't tell two signs apart.
pub fn is_same_name(a: Str, b: Str) -> Bool {
  is_named(a) and (a == b or unicode.name_key(a) == unicode.name_key(b))
}
