// Telling people apart by their names.
import unicode
import ../share/spelling { as_shown }

// Names that would read the same on a screen have the same key. A letter that only looks like one
// from another alphabet still counts as different.
pub fn key_of(name: Str) -> Text { unicode.name_key(as_shown(unicode.nfkc(name))) }

pub fn is_same_name(one: Str, other: Str) -> Bool { key_of(one) == key_of(other) }

test is_same_name {
  "Dana Lind", " dana LIND "       => true
  "Dana Lind", "Dana  Lind"        => true
  "Dana Lind", "Dana\u{a0}Lind"    => true
  "Dana Lind", "Da\u{200b}na Lind" => true
  "Dana Lind", "\u{ff24}ana Lind"  => true
  "Dana Lind", "Dana Lund"         => false
  "Dana Lind", "Dan Alind"         => false
  "René", "Rene"                   => false
}

// False if none of it shows, or if it reorders its letters, which could spell someone else's name.
pub fn reads_as_typed(name: Str) -> Bool {
  for character in name.chars {
    if character is '\u{202a}'..='\u{202e}' | '\u{2066}'..='\u{2069}' { return false }
  }

  not key_of(name).is_empty()
}

test reads_as_typed {
  "Dana Lind"            => true
  "דנה"                  => true
  "Da\u{200c}na"         => true
  "\u{ad} \u{200e}"      => false
  "\u{202e}anaD\u{202c}" => false
}
