// Telling people, and venues, apart by their names.
import calls
import unicode
import ../share/spelling { as_shown }

// Names that would read the same on a screen have the same key. That stops short of letters that
// are only alike in some fonts, such as I and l, and of the rarer alphabets.
pub fn key_of(name: Str) -> Text {
  var key = ""
  for character in unicode.nfd(unicode.name_key(as_shown(unicode.nfkc(name)))).chars {
    key.push_char(latin_twin(character))
  }

  key
}

// The Cyrillic (4xx and 5xx) and Greek (3xx) letters that look Latin, in small or as capitals.
fn latin_twin(letter: Char) -> Char {
  match letter {
    '\u{430}' | '\u{3b1}' => 'a'
    '\u{432}' | '\u{3b2}' => 'b'
    '\u{441}' => 'c'
    '\u{501}' => 'd'
    '\u{435}' | '\u{3b5}' => 'e'
    '\u{43d}' | '\u{4bb}' | '\u{3b7}' => 'h'
    '\u{456}' | '\u{3b9}' => 'i'
    '\u{458}' => 'j'
    '\u{43a}' | '\u{3ba}' => 'k'
    '\u{4cf}' => 'l'
    '\u{43c}' | '\u{3bc}' => 'm'
    '\u{3bd}' => 'n'
    '\u{43e}' | '\u{3bf}' => 'o'
    '\u{440}' | '\u{3c1}' => 'p'
    '\u{51b}' => 'q'
    '\u{455}' => 's'
    '\u{442}' | '\u{3c4}' => 't'
    '\u{51d}' => 'w'
    '\u{445}' | '\u{3c7}' => 'x'
    '\u{443}' | '\u{3c5}' => 'y'
    '\u{3b6}' => 'z'
    else => letter
  }
}

pub fn is_same_name(one: Str, other: Str) -> Bool { key_of(one) == key_of(other) }

test is_same_name {
  "Dana Lind", " dana LIND "       => true
  "Dana Lind", "Dana  Lind"        => true
  "Dana Lind", "Dana\u{a0}Lind"    => true
  "Dana Lind", "Da\u{200b}na Lind" => true
  "Dana Lind", "\u{ff24}ana Lind"  => true
  "Dana Lind", "D\u{430}na Lind"   => true
  "Zoë", "\u{396}o\u{451}"         => true
  "Dana Lind", "Dana Lund"         => false
  "Dana Lind", "Dan Alind"         => false
  "Dana O'Neil", "Dana ONeil"      => false
  "René", "Rene"                   => false
}

// This is only for a director's cautions, where one too many does less harm than one too few.
pub fn is_same_venue(one: Str, other: Str) -> Bool {
  claim if is_same_name(one, other) { result }

  is_same_name(one, other) or is_same_name(run_together(one), run_together(other))
}

fn run_together(venue: Str) -> Text { unicode.split_where(as_shown(venue), is_gap).join("") }

// Unicode has the last four as symbols or letters, but people type them for an apostrophe.
fn is_gap(character: Char) -> Bool {
  unicode.category(character).label.starts_with("P")
    or character is ' ' | '`' | '´' | '\u{2bb}' | '\u{2bc}'
}

test is_same_venue {
  "St. Mary's Hall", "st marys-hall"     => true
  "Hall (1)", "Hall \u{2474}"            => true
  "St. Mary's Hall", "Saint Mary's Hall" => false
  "Oak & Ash", "Oak and Ash"             => false
  "Pier 1", "Pier 2"                     => false
}

// False if none of it shows, or if it reorders its letters, which could spell someone else's name.
pub fn reads_as_typed(name: Str) -> Bool {
  for character in name.chars {
    if character is '\u{202a}'..='\u{202e}' | '\u{2066}'..='\u{2069}' { return false }
  }

  not key_of(name).is_empty()
}

pub fn check_legible(name: Str, field: Str? = none) {
  if not reads_as_typed(name) {
    fail calls.invalid("Type the name without hidden characters.", field: field)
  }
}

test reads_as_typed {
  "Dana Lind"            => true
  "דנה"                  => true
  "Da\u{200c}na"         => true
  "\u{ad} \u{200e}"      => false
  "\u{202e}anaD\u{202c}" => false
}
