import server/scenarios { TestClient }
import ../share/terms { Terms }
import ./account { joined, signed_in }
import ./agreement { day }
import ./book
import ./bookings { confirming }
import ./deciders { person_named, set_topics }
import ./details
import ./filing { filing_seen }
import ./main { play }
import ./noes {
  agreed_dearer_inquiry, dearer, dearer_inquiry, log_no, number_of, seen_of, take_back_no,
}
import ./proposals { propose_terms }
import ./yeses { log_yes }

pub fn log_ask(planner: TestClient, id: Str, name: Str, version: Int, by: Str = "2027-03-08") {
  planner.send(Server.asks.log(id, seen_of(planner, id, name), version, day(by), :phone, ""))
}

pub fn ask_all_three(planner: TestClient, id: Str) {
  for name in ["Mia", "Leo", "Hugo"] { log_ask(planner, id, name, 2) }
}

fn who_is_asked(user: TestClient, id: Str) -> List<Text> {
  people = user.send(Server.details.get(id)).people
  people.filter(person => person.asked is not none).map(person => Text(person.profile.name))
}

test "an ask ends for good when a topic on their list is revised, or one joins it" with scenarios {
  play(() => {
    ann = joined("ann")
    id = dearer_inquiry(ann)
    expect number_of(ann) == 3
    ask_all_three(ann, id)
    expect number_of(ann) == 0
    propose_terms(ann, id, Terms { ..dearer(), venue: "The Glasshouse" })
    expect who_is_asked(ann, id) == ["Hugo"] and number_of(ann) == 2
    propose_terms(ann, id, dearer())
    expect who_is_asked(ann, id) == ["Hugo"] and number_of(ann) == 2
    set_topics(ann, id, "Hugo", [:date, :guests, :price])
    expect number_of(ann) == 3
    set_topics(ann, id, "Hugo", [:guests, :price])
    expect number_of(ann) == 3
  })
}

test "a no ends an ask, and taking it back doesn't bring that back" with scenarios {
  play(() => {
    ann = joined("ann")
    id = dearer_inquiry(ann)
    log_ask(ann, id, "Hugo", 2)
    expect number_of(ann) == 2
    log_no(ann, id, "Hugo", 2, [:price])
    expect number_of(ann) == 3
    take_back_no(ann, id, "Hugo")
    expect number_of(ann) == 3
  })
}

test "a yes that stands ends an ask, and taking it back doesn't bring that back" with scenarios {
  play(() => {
    ann = joined("ann")
    id = dearer_inquiry(ann)
    ann.send(Server.yeses.take_back(id, seen_of(ann, id, "Hugo"), ""))
    log_ask(ann, id, "Hugo", 2)
    log_yes(ann, id, "Hugo", 2)
    ann.send(Server.yeses.take_back(id, seen_of(ann, id, "Hugo"), ""))
    expect who_is_asked(ann, id).is_empty()
  })
}

test "an ask outlasts a list that shrinks, and not a topic that then comes back" with scenarios {
  play(() => {
    ann = joined("ann")
    id = dearer_inquiry(ann)
    ann.send(Server.yeses.take_back(id, seen_of(ann, id, "Hugo"), ""))
    log_ask(ann, id, "Hugo", 2)
    log_yes(ann, id, "Hugo", 1)  // This late letter leaves only the price on his list.
    expect who_is_asked(ann, id) == ["Hugo"]
    ann.send(Server.yeses.take_back(id, seen_of(ann, id, "Hugo"), ""))
    expect who_is_asked(ann, id).is_empty()
  })
}

test "an ask that makes no sense is refused, with the reason" with scenarios {
  play(() => {
    ann = joined("ann")
    id = dearer_inquiry(ann)
    expect log_ask(ann, id, "Mia", 2, by: "2027-02-27") fails e and e.field == "reply_by"
    log_ask(ann, id, "Mia", 2, by: "2027-02-28")  // That isn't over everywhere yet.
    log_yes(ann, id, "Leo", 2)
    expect log_ask(ann, id, "Leo", 2) fails e
      and e.message == "Leo's yes stands, so there's nothing to ask."

    begun = Server.asks.log(id, seen_of(ann, id, "Hugo"), 2, day("2027-03-08"), :phone, "")
    propose_terms(ann, id, Terms { ..dearer(), venue: "The Glasshouse" })
    expect ann.send(begun) fails e and e.message == "Version 2 has been replaced by version 3."

    unproposed = ann.send(Server.book.start("Yuki", "Ravi"))
    expect log_ask(ann, unproposed, "Yuki", 0) fails e
      and e.message == "Nothing has been proposed yet."
  })
}

test "only the planner logs an ask or a no, or takes back a no, and only while it's open"
    with scenarios {
  play(() => {
    (ann, dana) = (joined("ann"), signed_in("admin"))
    id = agreed_dearer_inquiry(ann)
    situation = each("colleague", "director", "closed", "booked")
    if situation == "booked" {
      dana.send(confirming(dana, id))
    } else {
      log_no(ann, id, "Hugo", 2, [:price])
    }

    if situation == "closed" { ann.send(Server.filing.close(filing_seen(ann, id), "")) }
    user = match situation {
      "colleague" => joined("bo")
      "director" => dana
      else => ann
    }

    expect log_ask(user, id, "Hugo", 2) fails e and e.kind is :forbidden
    expect log_no(user, id, "Hugo", 2, [:price]) fails e and e.kind is :forbidden
    expect take_back_no(user, id, "Hugo") fails e and e.kind is :forbidden
  })
}
