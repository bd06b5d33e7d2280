// What text looks like to the person who reads it.
import unicode

// Texts that would look the same on a screen give the same result: it has no character that isn't
// drawn, one space between words, and one way of writing each accent.
pub fn as_shown(text: Str) -> Text {
  drawn = unicode.split_where(text, is_hidden).join("").replace(braille_blank, " ")
  unicode.nfc(unicode.words(drawn).join(" "))
}

const braille_blank = "\u{2800}"  // Unicode counts this as a symbol.

fn is_hidden(character: Char) -> Bool {
  // A tab or a line break is a control character too, but shows as a space.
  unicode.is_default_ignorable(character)
    or (unicode.category(character) is :control and not character.is_space())
}

test as_shown {
  " Alder \t Barn\u{a0}"   => "Alder Barn"
  "Al\u{ad}der\nBarn\u{1}" => "Alder Barn"
  "Cha\u{200b}\u{302}teau" => "Château"
  "\u{200e} \u{3164}"      => ""
}
