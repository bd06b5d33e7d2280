// Trying the book's search as a phone number or an email.
import ../../share/spelling { as_shown }
import ../../src/contacts { Contact, Listing }

const fewest_digits = 4
const most_digits = 10  // Any before these are a country code, which the saved phone may not have.

pub type ContactSearch = phone(digits: Text) | email(part: Text)

// Returns none if the search is neither.
pub fn ContactSearch.read(search: Str) -> ContactSearch? {
  typed = as_shown(search)
  if typed.has('@') { return :email(typed.lower_ascii()) }  // An Email is ASCII, in lower case.

  digits = digits_of(typed)
  if digits.size < fewest_digits or not typed.chars.all(it => is_in_a_number(it)) { return none }
  :phone(digits[max(0, digits.size - most_digits)..])
}

// U+2010 and U+2011 are hyphens too.
fn is_in_a_number(character: Char) -> Bool {
  character is '0'..='9' | ' ' | '+' | '-' | '\u{2010}' | '\u{2011}' | '.' | '(' | ')'
}

fn digits_of(text: Str) -> Text {
  var digits = ""
  for byte in text.bytes {
    if byte.is_digit() { digits.push(byte) }
  }

  digits
}

// Returns the phone or the email that matches, as it's saved.
fn ContactSearch.find_in(self, contact: Contact) -> Text? {
  match self {
    :phone(digits) => {
      phone = try contact.phone
      if digits_of(phone).contains(digits) { phone } else { none }
    }
    :email(part) => {
      address: Text = "{try contact.email}"
      if address.contains(part) { address } else { none }
    }
  }
}

pub data Match { name: Text, detail: Text }

// Who matches, by their inquiry's id, in the order that they're listed.
pub fn ContactSearch.matches(self, listings: [Listing]) -> Map<Text, List<Match>> {
  var found = Map<Text, List<Match>>()
  for listing in listings {
    detail = @find_in(listing.contact) else continue
    found.get_or_insert(listing.inquiry_id, []).push(Match { name: listing.name, detail })
  }

  found
}
