// Phrases that the server and the page both write.
import ./terms { Topic }

// Gives "A", "A and B" or "A, B and C".
pub fn listed(items: [Text]) -> Text {
  last = items.last() else return ""
  if items.size == 1 { last } else { "{items[..items.size - 1].join(", ")} and {last}" }
}

expect listed(["Mia"]) == "Mia"
expect listed(["Mia", "Leo", "Rosa"]) == "Mia, Leo and Rosa"

pub fn topic_nouns(topics: [Topic]) -> Text {
  listed(Topic.all.filter(topic => topics.has(topic)).map(topic => Text(topic.noun)))
}

expect topic_nouns([:price, :date, :price]) == "the date and the price"
