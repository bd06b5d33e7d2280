// What a proposal offers. The page uses this too, to show what a revision would change.
import time
import ./spelling { as_shown }

pub type Venue = Text
  where not it.is_blank() and it.char_count() <= 120, "Enter a venue of up to 120 characters."

pub type Guests = Int where 1 <= it <= 100_000, "Enter a guest count from 1 to 100,000."

pub type Money = Decimal(2)
pub type Price = Money where 0 <= it <= 1_000_000_000, "Enter a price from 0 to a billion."

pub const currency = "USD"

pub data Terms { date: time.Date, venue: Venue, guests: Guests, price: Price }

pub table Topic | label: Str    | noun: Str {
  date          | "Date"        | "the date"
  venue         | "Venue"       | "the venue"
  guests        | "Guest count" | "the guest count"
  price         | "Price"       | "the price"
}

// A difference that nobody can see, such as a stray space, shouldn't cost anyone their yes.
pub fn Terms.has_venue(self, typed: Str) -> Bool { as_shown(typed) == as_shown(@venue) }

pub fn Terms.differs(self, other: Terms, topic: Topic) -> Bool {
  // Every rule about a yes rests on this, so each topic is spelled out a second time.
  claim if topic is :date { result == (@date != other.date) }
  claim if topic is :venue { result == (@venue != other.venue) }
  claim if topic is :guests { result == (@guests != other.guests) }
  claim if topic is :price { result == (@price != other.price) }

  match topic {
    :date => @date != other.date
    :venue => @venue != other.venue
    :guests => @guests != other.guests
    :price => @price != other.price
  }
}

pub fn Terms.changes_from(self, earlier: Terms) -> List<Topic> {
  claim every topic: Topic { result.has(topic) == @differs(earlier, topic) }

  // A term that's added later can't change unnoticed, without a topic of its own.
  claim result.is_empty() == (self == earlier)

  Topic.all.filter(topic => @differs(earlier, topic))
}
