import server/scenarios { kill, start, TestClient }
import ../share/terms { Terms }
import ./account { joined, signed_in }
import ./agreement { barn }
import ./book
import ./bookings { confirming }
import ./deciders { person_named, Profile, set_topics }
import ./desk
import ./history
import ./main { play }
import ./objections { cautions_on }
import ./proposals { propose_terms }
import ./yeses { agreed_inquiry, log_yes }

pub fn dearer() -> Terms { Terms { ..barn(), price: 27_500 } }

// Mia, Leo and Hugo agreed to version 1, and version 2 has raised the price. Returns its id.
pub fn dearer_inquiry(planner: TestClient) -> Text {
  id = agreed_inquiry(planner)
  propose_terms(planner, id, dearer())
  id
}

pub fn agreed_dearer_inquiry(planner: TestClient) -> Text {
  id = dearer_inquiry(planner)
  for name in ["Mia", "Leo", "Hugo"] { log_yes(planner, id, name, 2) }
  id
}

pub fn seen_of(user: TestClient, id: Str, name: Str) -> Seen<Shown> {
  Seen.of(person_named(user, id, name).shown)
}

pub fn log_no(
  planner: TestClient,
  id: Str,
  name: Str,
  version: Int,
  topics: Topics,
  reason: Note = "",
) {
  planner.send(Server.noes.log(id, seen_of(planner, id, name), version, topics, :phone, reason))
}

pub fn take_back_no(planner: TestClient, id: Str, name: Str) {
  planner.send(Server.noes.take_back(id, seen_of(planner, id, name), ""))
}

// The number beside their To ask.
pub fn number_of(user: TestClient) -> Int { user.send(Server.desk.counts()).to_ask }

fn list_of(user: TestClient, id: Str, name: Str) -> List<Topic> {
  person_named(user, id, name).points.map(point => point.topic)
}

pub fn newest_lines(user: TestClient, id: Str, count: Size) -> List<Text> {
  user.send(Server.history.list(id))[..count].map(line => line.text)
}

test "a no takes back a yes that stood, and keeps one that didn't" with scenarios {
  play(() => {
    ann = joined("ann")
    id = dearer_inquiry(ann)
    log_yes(ann, id, "Leo", 2)
    log_no(ann, id, "Hugo", 2, [:price], reason: "Too much")
    log_no(ann, id, "Leo", 2, [:venue, :date, :venue])
    kill()
    start([])
    expect person_named(ann, id, "Hugo").shown.yes_version == 1
    expect list_of(ann, id, "Hugo") == [:price]
    expect person_named(ann, id, "Leo").shown.yes_version is none
    expect list_of(ann, id, "Leo") == [:date, :venue, :guests, :price]
    expect newest_lines(ann, id, 3) == [
      "logged Leo's no to the date and the venue in version 2, given by phone",
      "took back Leo's yes to version 2",
      "logged Hugo's no to the price in version 2, given by phone",
    ]
    expect ann.send(Server.history.list(id))[2].note == "Too much"
  })
}

pub fn rosa_refuses_the_venue(planner: TestClient, id: Str) {
  planner.send(Server.deciders.add(id, Profile { name: "Rosa", topics: [:venue] }))
  log_no(planner, id, "Rosa", 2, [:venue])
}

test "someone can say yes to the version that they refused, and never to an earlier one"
    with scenarios {
  play(() => {
    (ann, dana) = (joined("ann"), signed_in("admin"))
    id = agreed_dearer_inquiry(ann)
    rosa_refuses_the_venue(ann, id)
    too_early = "Rosa said no to version 2, which is later."
    expect log_yes(ann, id, "Rosa", 1) fails e and e.message == too_early
    expect dana.send(confirming(dana, id)) fails e
      and e.message == "Version 2 still needs a yes from Rosa."
    log_yes(ann, id, "Rosa", 2)
    expect person_named(ann, id, "Rosa").agrees

    // Taking that yes back doesn't open her no again, or let her old letter in.
    ann.send(Server.yeses.take_back(id, seen_of(ann, id, "Rosa"), ""))
    expect person_named(ann, id, "Rosa").shown.latest_open_no is none
    expect log_yes(ann, id, "Rosa", 1) fails e and e.message == too_early
  })
}

pub fn hugo_refuses_the_venue_and_loses_it(planner: TestClient, id: Str) {
  set_topics(planner, id, "Hugo", [:venue, :guests, :price])
  log_no(planner, id, "Hugo", 2, [:venue])
  set_topics(planner, id, "Hugo", [:guests, :price])
}

test "a refused topic stays on someone's list after they lose their say in it" with scenarios {
  play(() => {
    ann = joined("ann")
    id = agreed_dearer_inquiry(ann)
    hugo_refuses_the_venue_and_loses_it(ann, id)
    expect number_of(ann) == 1 and list_of(ann, id, "Hugo") == [:venue]
    log_yes(ann, id, "Hugo", 2)
    expect number_of(ann) == 0
    expect log_yes(ann, id, "Hugo", 2) fails e and e.message.contains("already logged")
  })
}

test "a no that makes no sense is refused, with the reason" with scenarios {
  play(() => {
    ann = joined("ann")
    id = dearer_inquiry(ann)
    expect log_no(ann, id, "Hugo", 2, [:price, :date]) fails e
      and e.message == "Hugo has no say in the date."
    expect log_no(ann, id, "Hugo", 3, [:price]) fails e and e.message == "There's no version 3."

    begun = Server.noes.log(id, seen_of(ann, id, "Hugo"), 2, [:price], :phone, "")
    propose_terms(ann, id, Terms { ..dearer(), venue: "The Glasshouse" })
    expect ann.send(begun) fails e and e.message == "Version 2 has been replaced by version 3."

    unproposed = ann.send(Server.book.start("Yuki", "Ravi"))
    expect log_no(ann, unproposed, "Yuki", 0, [:date]) fails e
      and e.message == "Nothing has been proposed yet."
  })
}

test "a yes doesn't answer a no that was logged after the planner looked" with scenarios {
  play(() => {
    ann = joined("ann")
    id = dearer_inquiry(ann)
    behind = Server.yeses.log(id, seen_of(ann, id, "Hugo"), 2, :phone, "")
    log_no(ann, id, "Hugo", 2, [:price])
    expect ann.send(behind) fails e and e.code == "changed_elsewhere"
  })
}

test "a no that's taken back counts for nothing, and brings back no yes" with scenarios {
  play(() => {
    (ann, dana) = (joined("ann"), signed_in("admin"))
    id = agreed_dearer_inquiry(ann)
    log_no(ann, id, "Leo", 2, [:date])
    take_back_no(ann, id, "Leo")
    expect person_named(ann, id, "Leo").shown.yes_version is none
    expect newest_lines(ann, id, 2) == [
      "took back Leo's no to the date in version 2",
      "logged Leo's no to the date in version 2, given by phone",
    ]
    log_yes(ann, id, "Leo", each(1, 2))
    expect cautions_on(dana, id).is_empty()
  })
}

test "only the latest open no is taken back, and only as the planner saw it" with scenarios {
  play(() => {
    ann = joined("ann")
    id = dearer_inquiry(ann)
    log_no(ann, id, "Hugo", 2, [:guests])
    log_no(ann, id, "Hugo", 2, [:price])
    call = Server.noes.take_back(id, seen_of(ann, id, "Hugo"), "")
    ann.send(call)
    expect ann.send(call) fails e and e.code == "changed_elsewhere"
    expect cautions_on(ann, id) == ["Hugo said no to this guest count in version 2."]

    log_yes(ann, id, "Hugo", 2)
    expect take_back_no(ann, id, "Hugo") fails e
      and e.message == "Hugo has no open no to take back."
  })
}
