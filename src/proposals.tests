import test_tabs { css }
import server/scenarios { kill, start, TestClient, wait }
import ../share/terms { Venue }
import ./book
import ./details
import ./helpers {
  agreed_inquiry, barn, confirming, day, invited, log_yes, mia_and_leo, propose_terms, signed_in,
}
import ./main { play }

fn version_count(user: TestClient, id: Str) -> Int {
  user.send(Server.details.get(id)).proposals.size
}

test "a planner writes a proposal, and revises it" with scenarios, test_tabs {
  play(() => {
    ann = invited("ann")
    tab = ann.open_tab("/inquiries/{ann.send(Server.book.start("Mia", "Leo"))}")
    tab.click("Write the first proposal")
    tab.type("Date", "2027-09-18")
    tab.type("Venue", "Alder Barn")
    tab.type("Guest count", "120")
    tab.type("Price in dollars", "24000")
    tab.click("Propose version 1")
    expect tab.texts(css(".term")) == ["Sat, Sep 18, 2027", "Alder Barn", "120", "$24,000"]
    expect tab.count(css(".was")) == 0

    tab.click("Revise")
    tab.type("Price in dollars", "25500.50")
    tab.type("Note (optional)", "With the string quartet.")
    tab.click("Propose version 2")
    expect tab.texts(css(".term")) == ["Sat, Sep 18, 2027", "Alder Barn", "120", "$25,500.50"]
    expect tab.texts(css(".was")) == ["was $24,000"]
    expect tab.texts(css(".why")) == ["With the string quartet."]
    expect tab.texts(css(".what"))[0] == "ann proposed version 2, which changes the price"

    tab.click("Revise")
    tab.type("Price in dollars", "26000")
    tab.click("Propose version 3")
    expect tab.texts(css(".was")) == ["was $25,500.50"]
  })
}

test "a mistake in a proposal is explained, and saves nothing" with scenarios, test_tabs {
  play(() => {
    ann = invited("ann")
    id = mia_and_leo(ann)
    tab = ann.open_tab("/inquiries/{id}/propose")
    (field, typed, message) = each(
      ("Date", "2027-02-27", "That date has already passed."),
      ("Venue", " Alder Barn ", "That's the same as version 1. Change something first."),
      ("Guest count", "0", "Enter a guest count from 1 to 100,000."),
      ("Price in dollars", "-5", "Enter a price from 0 to a billion."),
    )
    tab.type(field, typed)
    tab.click("Propose version 2")
    expect tab.is_visible(message) and tab.value(field) == typed
    expect version_count(ann, id) == 1
  })
}

test "a venue that's pasted in again, and reads the same, ends nobody's yes"
    with scenarios, test_tabs {
  play(() => {
    ann = invited("ann")
    tab = ann.open_tab("/inquiries/{agreed_inquiry(ann)}/propose")
    tab.type("Venue", "Alder\u{a0}Barn\u{200b}")
    expect tab.texts(css(".effects .badge")) == ["Yes stands", "Yes stands", "Yes stands"]
    tab.type("Price in dollars", "25000")
    tab.click("Propose version 2")
    expect tab.texts(css(".points dt")) == ["Price", "Price", "Price"]
  })
}

test "a venue that's pasted in again after a detour has changed back" with scenarios, test_tabs {
  play(() => {
    ann = invited("ann")
    id = agreed_inquiry(ann)
    propose_terms(ann, id, Terms { ..barn(), venue: "The Glasshouse" })
    propose_terms(ann, id, Terms { ..barn(), venue: "Alder\u{a0}Barn" })
    expect ann.open_tab("/inquiries/{id}").texts(css(".person:first-child dd"))
      == ["Alder Barn changed to The Glasshouse, and changed back"]
  })
}

// What typing or pasting can do to a venue's name. Only the last of them shows.
table Slip    | from: Str | to: Str {
  two_spaces  | " "       | "  "
  no_break    | " "       | "\u{a0}"
  tab         | " "       | "\t"
  soft_hyphen | "t"       | "\u{ad}t"
  zero_width  | "u"       | "u\u{200b}"
  direction   | "C"       | "\u{200e}C"
  control     | "h"       | "h\u{1}"
  space_after | "y"       | "y "
  two_parts   | "â"       | "a\u{302}"
  respelled   | "o"       | "ou"
}

type Slips = List<Slip> where it.size <= 4

fn venue_with(slips: [Slip]) -> Venue {
  var venue = "Château Roy"
  for slip in slips { venue = venue.replace(slip.from, slip.to) }
  Venue.of(venue) else never
}

test "a venue counts as changed, and as another venue, only if it reads differently" (
  before: Slips,
  after: Slips,
  has_detour: Bool,
) with scenarios {
  set_time_limit(5m)
  is_same = before.count(it => it is :respelled) == after.count(it => it is :respelled)
  play(() => {
    (ann, director) = (invited("ann"), signed_in("admin"))
    (id, booked) = (mia_and_leo(ann), mia_and_leo(ann))
    for inquiry_id in [id, booked] {
      propose_terms(ann, inquiry_id, Terms { ..barn(), venue: venue_with(before) })
      for name in ["Mia", "Leo"] { log_yes(ann, inquiry_id, name, 2) }
    }

    director.send(confirming(director, booked))
    if has_detour { propose_terms(ann, id, barn()) }
    propose_terms(ann, id, Terms { ..barn(), venue: venue_with(after), guests: 90 })
    shown = ann.send(Server.details.get(id))
    expect shown.people[0].points.any(it => it.topic is :venue and it.reason is :changed)
      == not is_same
    expect shown.people[0].points.any(it => it.reason is :changed_back) == (is_same and has_detour)
    expect shown.review.cautions.any(it => it.contains("is also booked")) == is_same
  })
}

test "neither a colleague nor the director can revise" with scenarios, test_tabs {
  play(() => {
    id = mia_and_leo(invited("ann"))
    other = if each(true, false) { invited("bo") } else { signed_in("admin") }
    tab = other.open_tab("/inquiries/{id}")
    expect tab.is_visible("Version 1") and not tab.is_visible("Revise")
    tab.visit("/inquiries/{id}/propose")
    expect tab.is_visible("Only ann can revise this inquiry, and only while it's open.")
    expect propose_terms(other, id, Terms { ..barn(), guests: 10 }) fails e
      and e.message == "Only this inquiry's planner can change it."
  })
}

test "a revision from a screen that's behind doesn't undo a newer one" with scenarios {
  play(() => {
    ann = invited("ann")
    id = mia_and_leo(ann)
    propose_terms(ann, id, Terms { ..barn(), date: day("2027-10-02") })
    behind = Edit.of(some(barn()), some(Terms { ..barn(), guests: 90 }))
    expect ann.send(Server.proposals.propose(id, behind, "")) fails e
      and e.code == "changed_elsewhere"
    expect version_count(ann, id) == 2
  })
}

test "a revision is saved once, whatever the network does, and outlasts a restart"
    with scenarios, test_tabs {
  play(() => {
    ann = invited("ann")
    id = mia_and_leo(ann)
    tab = ann.open_tab("/inquiries/{id}/propose")
    tab.type("Guest count", "90")
    tab.set_network(each(:lost_request(1), :lost_reply(1), :repeat(5s)))
    tab.click("Propose version 2")
    wait(45s)
    expect tab.is_visible("was 120")
    kill()
    start([])
    expect version_count(ann, id) == 2
  })
}
