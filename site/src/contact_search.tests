import email { Email }
import ../../src/inquiry { Phone }

test ContactSearch.read {
  "0142"                => :phone("0142")
  " (0) 1.4-2+ "        => :phone("0142")
  "415-555-0142"        => :phone("4155550142")
  "+1 (415) 555 0142"   => :phone("4155550142")
  "0044 20 7946 0958"   => :phone("2079460958")
  " Hugo.Diaz@Example " => :email("hugo.diaz@example")
  "0142@"               => :email("0142@")
  "@"                   => :email("@")
  ""                    => none
  "555"                 => none
  "(+5-5.5)"            => none
  "tel 0142"            => none
  "555/0142"            => none
  "24,000"              => none
  "example.com"         => none
}

test "what's copied along with a number or an email does no harm" {
  expect ContactSearch.read("\u{202d}+1\u{a0}(415)\u{a0}555\u{2011}0142\u{202c}")
    == some(:phone("4155550142"))
  expect ContactSearch.read("\u{a0}hugo@\u{200b}example\n") == some(:email("hugo@example"))
}

fn finds(search: Str, contact: Contact) -> Text? {
  (try ContactSearch.read(search)).find_in(contact)
}

test "a number is only tried on a phone, and an address on an email" {
  odd = Contact { phone: "ask hugo@work", email: Email.read("Hugo0142@Example.com") }
  expect finds("0142", odd) is none and finds("hugo@work", odd) is none
  expect finds("0142@EX", odd) == "hugo0142@example.com"
  expect finds("hügo0142@", odd) is none and finds("hugo0142 @", odd) is none
  expect finds("0142", Contact {}) is none and finds("@", Contact {}) is none
}

test "the digits have to be in one run, and may be anywhere in the phone" {
  saved = Contact { phone: "+44 (20) 7946 0958 ext. 12" }
  expect finds(each("4420", "2079460958", "+1 207 946 0958", "5812"), saved) == saved.phone
  expect finds(each("2046", "8590", "1079460958", "58123"), saved) is none
}

// There are only two digits, so that runs often match.
table Key | text: Str {
  zero    | "0"
  one     | "1"
  space   | " "
  dot     | "."
}

type Keys = List<Key> where it.size <= 6
type Repeats = Int where 1 <= it <= 4  // so that some searches have over ten digits

fn digits_in(keys: [Key]) -> List<Key> { keys.filter(key => key is :zero | :one) }
fn spelled(keys: [Key]) -> Text { keys.map(key => Text(key.text)).join("") }

test "a search matches a phone that has its last ten digits in one run" (
  before: Keys,
  part: Keys,
  repeats: Repeats,
  after: Keys,
  prefix: Keys,
) {
  var in_both = List<Key>()
  for _ in 0..repeats { in_both.extend(part) }
  (saved, typed) = (before + in_both + after, prefix + in_both)
  phone = Phone.of(spelled(saved)) else panic("it has at most 36 characters")
  has = digits_in(saved)
  var wanted = digits_in(typed)
  while wanted.size > 10 { _ = wanted.remove(0) }

  var is_in_one_run = false
  for start in 0..=has.size - wanted.size {
    if has[start..start + wanted.size] == wanted[..] { is_in_one_run = true }
  }

  expected = if wanted.size >= 4 and is_in_one_run { some(phone) } else { none }
  expect finds(spelled(typed), Contact { phone }) == expected
  expect finds("x{spelled(typed)}", Contact { phone }) is none
}

test "matches are kept by inquiry, in order, and an inquiry with none is left out" {
  listings = [
    Listing { inquiry_id: "a", name: "Mia", contact: Contact { phone: "555 0177" } },
    Listing { inquiry_id: "a", name: "Leo", contact: Contact { phone: "556 0100" } },
    Listing { inquiry_id: "a", name: "Hugo", contact: Contact { phone: "555-0142" } },
    Listing { inquiry_id: "b", name: "Tom", contact: Contact { phone: "555.2027" } },
  ]
  found = ContactSearch.phone("5550").matches(listings)
  expect found.keys() == ["a"]
  expect found.values()
    == [[Match { name: "Mia", detail: "555 0177" }, Match { name: "Hugo", detail: "555-0142" }]]
}
