import test_tabs { css }
import server/scenarios { TestClient, wait }
import ../share/terms { Price, Terms, Venue }
import ./account { joined, signed_in }
import ./agreement { barn, day }
import ./bookings { confirming }
import ./deciders { add_father }
import ./filing { filing_seen }
import ./main { play }
import ./proposals { propose_terms }
import ./yeses { agreed_inquiry, log_yes }

pub data Agency { ann: TestClient, bo: TestClient, director: TestClient, mia_and_leo: Text }

// An agency with an inquiry at each stage, but for one whose date has passed.
pub fn busy_agency() -> Agency {
  (ann, bo, director) = (joined("ann"), joined("bo"), signed_in("admin"))

  // Mia has agreed to version 3. Leo and Hugo last agreed to version 1.
  mia_and_leo = agreed_inquiry(ann)
  moved = Terms { ..barn(), venue: "The Glasshouse" }
  propose_terms(ann, mia_and_leo, moved, note: "The barn can't do a late license.")
  propose_terms(
    ann,
    mia_and_leo,
    Terms { ..moved, guests: 140, price: 27_500 },
    note: "The cousins are coming.",
  )
  log_yes(ann, mia_and_leo, "Mia", 3)

  ready = proposed(ann, "Priya", "Tom", "2027-10-09", "Quay House", 31_000)
  for name in ["Priya", "Tom"] { log_yes(ann, ready, name, 1) }

  unasked = proposed(bo, "Zoe", "Sam", "2027-07-03", "Orchard Hall", 12_800)
  add_father(bo, unasked)

  booked = proposed(bo, "Ines", "Marta", "2027-03-06", "Saltmarsh Inn", 18_250.50)
  for name in ["Ines", "Marta"] { log_yes(bo, booked, name, 1) }
  director.send(confirming(director, booked))

  closed = proposed(ann, "Eve", "Noah", "2027-06-12", "Alder Barn", 9_000)
  ann.send(Server.filing.close(filing_seen(ann, closed), "They've eloped."))

  _ = ann.send(Server.book.start("Yuki", "Ravi"))
  Agency { ann, bo, director, mia_and_leo }
}

pub fn proposed(
  planner: TestClient,
  first: Name,
  second: Name,
  date: Str,
  venue: Venue,
  price: Price,
) -> Text {
  id = planner.send(Server.book.start(first, second))
  propose_terms(planner, id, Terms { date: day(date), venue, guests: 80, price })
  id
}

test "the first inquiry goes in an empty book" with scenarios, test_tabs {
  play(() => {
    tab = joined("ann").open_tab("/")
    expect tab.is_visible("The book is empty")
    tab.click("New inquiry")
    tab.type("One partner", " Mia ")
    tab.type("The other partner", "Leo")
    tab.click("Start inquiry")
    expect tab.texts(css("h1")) == ["Mia & Leo"]
    tab.click("Book")
    expect tab.texts(css(".couple")) == ["Mia & Leo"]
  })
}

test "the book has everyone's inquiries, with those that need attention first"
    with scenarios, test_tabs {
  play(() => {
    tab = busy_agency().bo.open_tab("/")
    expect tab.texts(css(".couple"))
      == ["Priya & Tom", "Zoe & Sam", "Mia & Leo", "Yuki & Ravi", "Ines & Marta", "Eve & Noah"]
    expect tab.texts(css("tbody .badge"))
      == ["Ready to confirm", "Asking", "Asking", "No proposal", "Booked", "Closed"]
    expect tab.texts(css(".tally")) == ["2 of 2", "0 of 3", "1 of 3", "2 of 2", "0 of 2"]
    expect tab.count(css(".dots .filled")) == 5
    expect tab.texts(css("tbody tr:nth-child(3) td"))[3..]
      == ["Sep 18, 2027", "The Glasshouse", "140", "$27,500", "ann"]

    tab.type("Search", "hugo")
    expect tab.texts(css(".couple")) == ["Zoe & Sam", "Mia & Leo"]
  })
}

test "the totals leave out what's closed, and weddings that have happened"
    with scenarios, test_tabs {
  play(() => {
    director = busy_agency().director
    expect director.open_tab("/").texts(css(".stats dd")) == ["4", "5", "1", "$18,250.50"]
    wait(168h)
    expect director.open_tab("/").texts(css(".stats dd")) == ["4", "5", "1", "$0"]
  })
}
