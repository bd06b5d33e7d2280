import tasks
import test_tabs { BrowserTab, css }
import server/scenarios { becomes_true, kill, start, TestClient }
import ../share/terms { Terms }
import ./book
import ./helpers {
  agreed_dearer_inquiry, cautions_on, close_inquiry, confirming, day, dearer, dearer_inquiry,
  hugo_refuses_the_venue_and_loses_it, invited, log_no, log_yes, marks_in_book, newest_lines,
  number_of, person_named, propose_terms, reopen_inquiry, rosa_refuses_the_venue, seen_of,
  signed_in, stage_of, take_back_no, take_back_yes,
}
import ./history
import ./main { play }
import ./yeses

fn list_of(user: TestClient, id: Str, name: Str) -> List<Topic> {
  person_named(user, id, name).points.map(point => point.topic)
}

test "a no takes back a yes that stood, and keeps one that didn't" with scenarios {
  play(() => {
    ann = invited("ann")
    id = dearer_inquiry(ann)
    log_yes(ann, id, "Leo", 2)
    log_no(ann, id, "Hugo", 2, [:price], reason: "Too much")
    log_no(ann, id, "Leo", 2, [:venue, :date, :venue])
    kill()
    start([])
    expect person_named(ann, id, "Hugo").shown.yes_version == 1
    expect list_of(ann, id, "Hugo") == [:price]
    expect person_named(ann, id, "Leo").shown.yes_version is none
    expect list_of(ann, id, "Leo") == [:date, :venue, :guests, :price]
    expect newest_lines(ann, id, 3) == [
      "logged Leo's no to the date and the venue in version 2, given by phone",
      "took back Leo's yes to version 2",
      "logged Hugo's no to the price in version 2, given by phone",
    ]
    expect ann.send(Server.history.list(id))[2].note == "Too much"
  })
}

test "someone can say yes to the version that they refused, and never to an earlier one"
    with scenarios {
  play(() => {
    (ann, dana) = (invited("ann"), signed_in("admin"))
    id = agreed_dearer_inquiry(ann)
    rosa_refuses_the_venue(ann, id)
    too_early = "Rosa said no to version 2, which is later."
    expect log_yes(ann, id, "Rosa", 1) fails e and e.message == too_early
    expect dana.send(confirming(dana, id)) fails e
      and e.message == "Version 2 still needs a yes from Rosa."
    log_yes(ann, id, "Rosa", 2)
    expect person_named(ann, id, "Rosa").agrees

    // Taking that yes back doesn't open her no again, or let her old letter in.
    take_back_yes(ann, id, "Rosa")
    expect person_named(ann, id, "Rosa").shown.latest_open_no is none
    expect log_yes(ann, id, "Rosa", 1) fails e and e.message == too_early
  })
}

test "a refused topic stays on someone's list after they lose their say in it" with scenarios {
  play(() => {
    ann = invited("ann")
    id = agreed_dearer_inquiry(ann)
    hugo_refuses_the_venue_and_loses_it(ann, id)
    expect number_of(ann) == 1 and list_of(ann, id, "Hugo") == [:venue]
    log_yes(ann, id, "Hugo", 2)
    expect number_of(ann) == 0
    expect log_yes(ann, id, "Hugo", 2) fails e and e.message.contains("already logged")
  })
}

test "a no that makes no sense is refused, with the reason" with scenarios {
  play(() => {
    ann = invited("ann")
    id = dearer_inquiry(ann)
    expect log_no(ann, id, "Hugo", 2, [:price, :date]) fails e
      and e.message == "Hugo has no say in the date."
    call = Server.noes.log(id, seen_of(ann, id, "Hugo"), 2, [:venue], :phone, "")
    no_topic = ann.post(call.path, call.body.replace(`["venue"]`, "[]"))
    expect no_topic.status() == 400 and no_topic.body.contains("Choose at least one topic.")
    expect log_no(ann, id, "Hugo", 3, [:price]) fails e and e.message == "There's no version 3."

    begun = Server.noes.log(id, seen_of(ann, id, "Hugo"), 2, [:price], :phone, "")
    propose_terms(ann, id, Terms { ..dearer(), venue: "The Glasshouse" })
    expect ann.send(begun) fails e and e.message == "Version 2 has been replaced by version 3."

    unproposed = ann.send(Server.book.start("Yuki", "Ravi"))
    expect log_no(ann, unproposed, "Yuki", 0, [:date]) fails e
      and e.message == "Nothing has been proposed yet."
  })
}

test "a yes doesn't answer a no that was logged after the planner looked" with scenarios {
  play(() => {
    ann = invited("ann")
    id = dearer_inquiry(ann)
    behind = Server.yeses.log(id, seen_of(ann, id, "Hugo"), 2, :phone, "")
    log_no(ann, id, "Hugo", 2, [:price])
    expect ann.send(behind) fails e and e.code == "changed_elsewhere"
  })
}

test "a no that's taken back counts for nothing, and brings back no yes" with scenarios {
  play(() => {
    (ann, dana) = (invited("ann"), signed_in("admin"))
    id = agreed_dearer_inquiry(ann)
    log_no(ann, id, "Leo", 2, [:date])
    take_back_no(ann, id, "Leo")
    expect person_named(ann, id, "Leo").shown.yes_version is none
    expect newest_lines(ann, id, 2) == [
      "took back Leo's no to the date in version 2",
      "logged Leo's no to the date in version 2, given by phone",
    ]
    log_yes(ann, id, "Leo", each(1, 2))
    expect cautions_on(dana, id).is_empty()
  })
}

test "only the latest open no is taken back, and only as the planner saw it" with scenarios {
  play(() => {
    ann = invited("ann")
    id = dearer_inquiry(ann)
    log_no(ann, id, "Hugo", 2, [:guests])
    log_no(ann, id, "Hugo", 2, [:price])
    call = Server.noes.take_back(id, seen_of(ann, id, "Hugo"), "")
    ann.send(call)
    expect ann.send(call) fails e and e.code == "changed_elsewhere"
    expect cautions_on(ann, id) == ["Hugo said no to this guest count in version 2."]

    log_yes(ann, id, "Hugo", 2)
    expect take_back_no(ann, id, "Hugo") fails e
      and e.message == "Hugo has no open no to take back."
  })
}

fn message_for_hugo(tab: BrowserTab) -> Text {
  tab.click("Copy a message for Hugo")
  tab.copied() else ""
}

test "a no stands while the price is the one that was refused" with scenarios, test_tabs {
  play(() => {
    ann = invited("ann")
    id = dearer_inquiry(ann)
    tab = ann.open_tab(if each(true, false) { "/to-ask" } else { "/inquiries/{id}" })
    tab.click("Log a no from Hugo")
    expect tab.texts(css("fieldset label")) == ["Guest count: 120", "Price: $27,500"]
    tab.click("Log the no")
    expect tab.is_visible("Choose at least one topic.")
    tab.click("Price: $27,500")
    tab.type("Their reason (optional)", "Too much")
    tab.click("Log the no")
    expect tab.texts(css("nav .count")) == ["3"] and marks_in_book(ann) == ["A no stands"]
    expect tab.texts(css(".noes li"))
      == ["Said no to the price in version 2 Still the same Too much"]
    expect tab.is_visible("Copy a message for Mia")
      and not tab.is_visible("Copy a message for Hugo")

    tab.visit("/inquiries/{id}/propose")
    tab.type("Venue", "The Glasshouse")
    expect tab.texts(css(".effects .badge")) == ["Still to ask", "Still to ask", "Said no to this"]
    tab.type("Venue", "Alder Barn")
    tab.type("Price in dollars", "25500")
    expect tab.texts(css(".effects .badge")) == ["Still to ask", "Still to ask", "Still to ask"]
    tab.click("Propose version 3")
    expect marks_in_book(ann).is_empty()
    expect tab.texts(css(".person:last-child dd")) == ["$24,000 → $25,500"]
    expect message_for_hugo(tab).contains(":\n\n- Price: $25,500 (you said no to $27,500)\n\n")
    expect not message_for_hugo(tab).contains("Too much")

    log_no(ann, id, "Hugo", 3, [:price])
    tab.visit("/inquiries/{id}/propose")
    tab.type("Price in dollars", "27500")
    expect tab.texts(css(".effects .badge"))[2] == "Said no to this"
    tab.click("Propose version 4")
    expect tab.texts(css(".noes li")) == [
      "Said no to the price in version 2 Still the same Too much",
      "Said no to the price in version 3",
    ]

    propose_terms(ann, id, Terms { ..dearer(), price: 25_000 })
    tab.reload()
    expect message_for_hugo(tab).contains("- Price: $25,000 (you said no to $25,500)\n")
  })
}

test "a no stops a booking whose dialog is already open" with scenarios, test_tabs {
  play(() => {
    (ann, dana) = (invited("ann"), signed_in("admin"))
    id = agreed_dearer_inquiry(ann)
    (tab, danas) = (
      ann.open_tab("/inquiries/{id}"),
      dana.open_tab(if each(true, false) { "/to-confirm" } else { "/inquiries/{id}" }),
    )
    danas.click("Confirm version 2")
    tab.click("More for Leo")
    tab.click("Log a no")
    expect tab.is_visible("This takes back their yes.")
    tab.click("Date: Sat, Sep 18, 2027")
    tab.click("Venue: Alder Barn")
    tab.click("Log the no")
    danas.click("Book it")
    expect danas.is_visible("Version 2 still needs a yes from Leo.")
    expect stage_of(dana, id) is :asking

    tab.visit("/to-ask")
    expect tab.texts(css("nav .count")) == ["1"]
    expect tab.texts(css(".person dt")) == ["Date", "Venue", "Guest count", "Price"]

    moved = Terms { ..dearer(), venue: "The Glasshouse" }
    propose_terms(ann, id, moved)
    expect person_named(ann, id, "Leo").noes.map(no => no.stands) == [true]
    propose_terms(ann, id, Terms { ..moved, date: day("2027-10-02") })
    leo = person_named(ann, id, "Leo")
    expect leo.noes.map(no => no.stands) == [false] and not leo.agrees
  })
}

test "a planner takes back a no from its card, and nobody else is offered that"
    with scenarios, test_tabs {
  play(() => {
    ann = invited("ann")
    id = agreed_dearer_inquiry(ann)
    hugo_refuses_the_venue_and_loses_it(ann, id)
    theirs = invited("bo").open_tab("/inquiries/{id}")
    expect theirs.is_visible("Said no to the venue in version 2")
    expect not theirs.is_visible("More for Hugo") and not theirs.is_visible("Log a no from Hugo")

    tab = ann.open_tab("/to-ask")
    expect tab.texts(css(".verdict, .person dd"))
      == ["Said no since their yes to version 2", "Alder Barn no longer theirs to decide"]
    tab.click("More for Hugo")
    tab.click("Take back their latest no")
    expect tab.has_text(css("dialog"), "Said no to the venue in version 2")
    tab.click("Take it back")

    // His yes was kept, since it didn't stand when he said no.
    expect tab.is_visible("None of your inquiries is waiting for anyone.")
  })
}

test "a revision that arrives while a no is being logged isn't given that no"
    with scenarios, test_tabs {
  play(() => {
    ann = invited("ann")
    id = dearer_inquiry(ann)
    tab = ann.open_tab("/inquiries/{id}")
    tab.click("Log a no from Hugo")
    propose_terms(ann, id, Terms { ..dearer(), price: 25_500 })
    expect becomes_true(15s, () => tab.has_text(css("dialog"), "so this can't be logged."))
    tab.click("Price: $27,500")
    tab.click("Log the no")
    expect tab.is_visible("Version 2 has been replaced by version 3.")
    expect person_named(ann, id, "Hugo").noes.is_empty()
  })
}

test "the book doesn't mark a no on a closed inquiry" with scenarios, test_tabs {
  play(() => {
    ann = invited("ann")
    id = dearer_inquiry(ann)
    log_no(ann, id, "Hugo", 2, [:price])
    close_inquiry(ann, id)
    expect marks_in_book(ann).is_empty()
    reopen_inquiry(ann, id)
    expect marks_in_book(ann) == ["A no stands"]
  })
}

test "of a no and a confirmation that race, exactly one is saved" with scenarios {
  play(() => {
    (ann, dana) = (invited("ann"), signed_in("admin"))
    id = agreed_dearer_inquiry(ann)
    confirm_call = confirming(dana, id)
    refusal = Server.noes.log(id, seen_of(ann, id, "Leo"), 2, [:date], :phone, "")
    simulate(only: [], () => {
      statuses = tasks.map_index(2, turn => {
        if turn == 0 {
          dana.post_call(confirm_call).status()
        } else {
          ann.post_call(refusal).status()
        }
      })

      outcome =
        (statuses[0], statuses[1], stage_of(ann, id), person_named(ann, id, "Leo").noes.size)
      expect outcome == (200, 403, :booked, 0) or outcome == (400, 200, :asking, 1)
    })
  })
}
