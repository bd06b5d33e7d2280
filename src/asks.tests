import tasks
import test_tabs { css }
import server/scenarios { becomes_true, kill, start, TestClient, wait }
import ../share/terms { Terms }
import ./agreement { Say }
import ./details
import ./helpers {
  add_father, agreed_dearer_inquiry, agreed_inquiry, ann_is_disabled, ask_all_three, close_inquiry,
  confirming, day, dearer, dearer_inquiry, hand_over_to, invited, invited_with_id, log_ask, log_no,
  log_yes, marks_in_book, mia_and_leo, newest_lines, number_of, propose_terms, proposed,
  reopen_inquiry, seen_of, set_topics, signed_in, stage_of, take_back_no, take_back_yes, to_ask_of,
  versions_of,
}
import ./history
import ./inquiry { Decider }
import ./main { play }
import ./people
import ./book

fn who_is_asked(user: TestClient, id: Str) -> List<Text> {
  people = user.send(Server.details.get(id)).people
  people.filter(person => person.asked is not none).map(person => Text(person.profile.name))
}

test "an ask ends for good when a topic on their list is revised, or one joins it" with scenarios {
  play(() => {
    ann = invited("ann")
    id = dearer_inquiry(ann)
    expect number_of(ann) == 3
    ask_all_three(ann, id)
    expect number_of(ann) == 0
    propose_terms(ann, id, Terms { ..dearer(), venue: "The Glasshouse" })
    expect who_is_asked(ann, id) == ["Hugo"] and number_of(ann) == 2
    propose_terms(ann, id, dearer())
    expect who_is_asked(ann, id) == ["Hugo"] and number_of(ann) == 2
    set_topics(ann, id, "Hugo", [:date, :guests, :price])
    expect number_of(ann) == 3
    set_topics(ann, id, "Hugo", [:guests, :price])
    expect number_of(ann) == 3
  })
}

test "a no ends an ask, and taking it back doesn't bring that back" with scenarios {
  play(() => {
    ann = invited("ann")
    id = dearer_inquiry(ann)
    log_ask(ann, id, "Hugo", 2)
    expect number_of(ann) == 2
    log_no(ann, id, "Hugo", 2, [:price])
    expect number_of(ann) == 3
    take_back_no(ann, id, "Hugo")
    expect number_of(ann) == 3
  })
}

test "a yes that stands ends an ask, and taking it back doesn't bring that back" with scenarios {
  play(() => {
    ann = invited("ann")
    id = dearer_inquiry(ann)
    take_back_yes(ann, id, "Hugo")
    log_ask(ann, id, "Hugo", 2)
    log_yes(ann, id, "Hugo", 2)
    take_back_yes(ann, id, "Hugo")
    expect who_is_asked(ann, id).is_empty()
  })
}

test "an ask outlasts a list that shrinks, and not a topic that then comes back" with scenarios {
  play(() => {
    ann = invited("ann")
    id = dearer_inquiry(ann)
    take_back_yes(ann, id, "Hugo")
    log_ask(ann, id, "Hugo", 2)
    log_yes(ann, id, "Hugo", 1)  // This late letter leaves only the price on his list.
    expect who_is_asked(ann, id) == ["Hugo"]
    take_back_yes(ann, id, "Hugo")
    expect who_is_asked(ann, id).is_empty()
  })
}

test "an ask that makes no sense is refused, with the reason" with scenarios {
  play(() => {
    ann = invited("ann")
    id = dearer_inquiry(ann)
    expect log_ask(ann, id, "Mia", 2, by: "2027-02-27") fails e and e.field == "reply_by"
    log_ask(ann, id, "Mia", 2, by: "2027-02-28")  // That isn't over everywhere yet.
    log_yes(ann, id, "Leo", 2)
    expect log_ask(ann, id, "Leo", 2) fails e
      and e.message == "Leo's yes stands, so there's nothing to ask."

    begun = Server.asks.log(id, seen_of(ann, id, "Hugo"), 2, day("2027-03-08"), :phone, "")
    propose_terms(ann, id, Terms { ..dearer(), venue: "The Glasshouse" })
    expect ann.send(begun) fails e and e.message == "Version 2 has been replaced by version 3."

    unproposed = ann.send(Server.book.start("Yuki", "Ravi"))
    expect log_ask(ann, unproposed, "Yuki", 0) fails e
      and e.message == "Nothing has been proposed yet."
  })
}

test "only the planner logs an ask or a no, or takes back a no, and only while it's open"
    with scenarios {
  play(() => {
    (ann, dana) = (invited("ann"), signed_in("admin"))
    id = agreed_dearer_inquiry(ann)
    situation = each("colleague", "director", "closed", "booked")
    if situation == "booked" {
      dana.send(confirming(dana, id))
    } else {
      log_no(ann, id, "Hugo", 2, [:price])
    }

    if situation == "closed" { close_inquiry(ann, id) }
    user = match situation {
      "colleague" => invited("bo")
      "director" => dana
      else => ann
    }

    expect log_ask(user, id, "Hugo", 2) fails e and e.kind is :forbidden
    expect log_no(user, id, "Hugo", 2, [:price]) fails e and e.kind is :forbidden
    expect take_back_no(user, id, "Hugo") fails e and e.kind is :forbidden
  })
}

fn people_to_ask(user: TestClient) -> Text {
  tab = user.open_tab("/")
  total = copy tab.texts(css(".stats dd"))[1]
  tab.close()
  total
}

const waiting_for_the_8th = "Waiting for a reply by Mar 8, 2027"

fn expect_all_waiting(
  ann: TestClient,
  dana: TestClient,
  id: Str,
  hugos_day: Str,
  notices: [Text] = [],
) {
  headings: List<Text> = ["0", "Waiting for replies", "Mia & Leo"]
  replies: List<Text> = [
    waiting_for_the_8th,
    waiting_for_the_8th,
    "Waiting for a reply by {hugos_day}",
  ]
  expect to_ask_of(ann) == headings + notices + replies
  expect people_to_ask(ann) == "0" and marks_in_book(ann).is_empty()
  expect dana.send(confirming(dana, id)) fails e
    and e.message == "Version 2 still needs a yes from Mia, Leo and Hugo."
}

test "someone is waiting until their day has passed everywhere" with scenarios, test_tabs {
  play(() => {
    (ann, dana) = (invited("ann"), signed_in("admin"))
    id = dearer_inquiry(ann)
    tab = ann.open_tab(if each(true, false) { "/to-ask" } else { "/inquiries/{id}" })
    tab.click("Log an ask of Hugo")
    expect tab.texts(css("dialog dd")) == ["$24,000 → $27,500"]
    tab.type("Reply by", "2027-02-27")
    tab.click("Log the ask")
    expect tab.is_visible("That day has already passed.")
    tab.type("Reply by", "2027-03-04")
    tab.type("How?", "email")
    tab.type("Note (optional)", "He's abroad.")
    tab.click("Log the ask")
    for name in ["Mia", "Leo"] {
      tab.click("Log an ask of {name}")
      tab.click("Log the ask")
    }

    expect tab.count(css("dialog")) == 0
    tab.visit("/inquiries/{id}")
    expect tab.texts(css(".what"))[1..3] == [
      "ann asked Mia about version 2 by phone, for a reply by Mar 8, 2027",
      "ann asked Hugo about version 2 by email, for a reply by Mar 4, 2027",
    ]
    expect tab.texts(css(".history blockquote")) == ["He's abroad."]
    tab.close()
    expect_all_waiting(ann, dana, id, "Mar 4, 2027")

    kill()
    start([])
    wait(98h)  // It's just after 11:00 UTC on March 5.
    expect_all_waiting(ann, dana, id, "Mar 4, 2027")
    wait(2h)
    expect to_ask_of(ann)
      == ["1", "Mia & Leo", waiting_for_the_8th, waiting_for_the_8th, "No reply by Mar 4, 2027"]
    expect people_to_ask(ann) == "1" and marks_in_book(ann) == ["Reply overdue"]

    close_inquiry(ann, id)
    expect marks_in_book(ann).is_empty()
    reopen_inquiry(ann, id)
    log_ask(ann, id, "Hugo", 2, by: "2027-03-10")
    expect_all_waiting(ann, dana, id, "Mar 10, 2027")
  })
}

test "a reply is due before the wedding, so it's overdue on the day" with scenarios, test_tabs {
  play(() => {
    ann = invited("ann")
    id = agreed_inquiry(ann)
    propose_terms(ann, id, Terms { ..dearer(), date: day("2027-03-06") })
    lines = ann.send(Server.history.list(id))
    tab = ann.open_tab("/to-ask")
    for too_late in ["2027-03-06", "2027-03-08", "2072-03-08"] {
      tab.click("Log an ask of Hugo")
      tab.type("Reply by", too_late)
      tab.click("Log the ask")
      expect tab.is_visible("Choose a day before the wedding.")
      tab.click("Cancel")
    }

    expect ann.send(Server.history.list(id)) == lines
    for name in ["Mia", "Leo", "Hugo"] {
      tab.click("Log an ask of {name}")
      expect tab.value("Reply by") == "2027-03-05"
      tab.click("Log the ask")
    }

    tab.close()
    expect to_ask_of(ann)[..2] == ["0", "Waiting for replies"]
    wait(124h)  // It's 13:00 UTC on March 6.
    overdue: Text = "No reply by Mar 5, 2027"
    expect to_ask_of(ann) == ["3", "Mia & Leo", overdue, overdue, overdue]
  })
}

test "the dialog offers a week from today, or the day before the wedding if that's sooner"
    with scenarios, test_tabs {
  play(() => {
    (wedding, offered) = each(
      ("2027-03-02", "2027-03-01"),
      ("2027-03-08", "2027-03-07"),
      ("2027-03-09", "2027-03-08"),
      ("2027-03-10", "2027-03-08"),
    )
    ann = invited("ann")
    id = proposed(ann, "Zoe", "Sam", wedding, "Orchard Hall", 12_800)
    tab = ann.open_tab("/inquiries/{id}")
    tab.click("Log an ask of Zoe")
    expect tab.value("Reply by") == offered
    tab.click("Log the ask")
    expect who_is_asked(ann, id) == ["Zoe"]
  })
}

test "moving the wedding to an ask's day ends it for good, even with no say in the date"
    with scenarios {
  play(() => {
    ann = invited("ann")
    id = dearer_inquiry(ann)
    for name in ["Mia", "Leo", "Hugo"] { log_ask(ann, id, name, 2, by: "2027-04-10") }
    propose_terms(ann, id, Terms { ..dearer(), date: day("2027-04-11") })
    expect who_is_asked(ann, id) == ["Hugo"] and number_of(ann) == 2
    propose_terms(ann, id, Terms { ..dearer(), date: day("2027-04-10") })
    expect who_is_asked(ann, id).is_empty() and number_of(ann) == 3
    propose_terms(ann, id, dearer())
    expect who_is_asked(ann, id).is_empty() and number_of(ann) == 3
  })
}

test "an ask that an earlier release saved for the wedding's day has ended, even once that moves" {
  versions = versions_of([dearer(), Terms { ..dearer(), date: day("2028-01-01") }])
  (reply_by, has_ended) = each(("2027-09-17", false), ("2027-09-18", true), ("2072-03-08", true))
  ask = Ask { version: 1, topics: [:price], reply_by: day(reply_by) }
  hugo = Decider { id: "h", name: "Hugo", relation: "", say: Say { topics: [:price] }, ask }
  expect (hugo.reply_by(versions[..each(1, 2)]) is none) == has_ended
}

fn banner_of(user: TestClient, id: Str) -> List<Text> {
  tab = user.open_tab("/inquiries/{id}")
  shown = tab.texts(css(".banner p"))
  tab.close()
  shown
}

test "the banner names who is waiting apart from who is still to ask" with scenarios, test_tabs {
  play(() => {
    ann = invited("ann")
    id = mia_and_leo(ann)
    add_father(ann, id)
    expect banner_of(ann, id) == ["Still to ask about version 1: Mia, Leo and Hugo."]

    only_hugo: Text = "Still to ask about version 1: Hugo. Waiting to hear from Mia and Leo."
    for name in ["Mia", "Leo"] { log_ask(ann, id, name, 1) }
    expect banner_of(ann, id) == [only_hugo]
    log_ask(ann, id, "Hugo", 1, by: "2027-03-04")
    expect banner_of(ann, id) == ["Waiting to hear from Mia, Leo and Hugo."]
    wait(120h)  // It's March 6, so Hugo's reply is overdue.
    expect banner_of(ann, id) == [only_hugo]

    // A yes takes Mia off the banner, and a no ends Leo's ask.
    log_yes(ann, id, "Mia", 1)
    log_no(ann, id, "Leo", 1, [:price])
    expect banner_of(ann, id) == ["Still to ask about version 1: Leo and Hugo."]
    log_ask(ann, id, "Leo", 1)
    expect banner_of(ann, id) == ["Still to ask about version 1: Hugo. Waiting to hear from Leo."]
  })
}

test "every screen counts someone who is overdue, or hasn't been asked, as one to ask"
    with scenarios, test_tabs {
  play(() => {
    ann = invited("Ann")
    id = dearer_inquiry(ann)
    log_ask(ann, id, "Mia", 2)
    log_ask(ann, id, "Leo", 2, by: "2027-03-01")
    wait(28h)  // It's 13:00 UTC on March 2.
    expect to_ask_of(ann) == ["2", "Mia & Leo", waiting_for_the_8th, "No reply by Mar 1, 2027"]
    expect people_to_ask(ann) == "2"
    expect ann.open_tab("/").texts(css("tbody .flag, .tally")) == ["Reply overdue", "0 of 3"]
    expect banner_of(ann, id)
      == ["Still to ask about version 2: Leo and Hugo. Waiting to hear from Mia."]
  })
}

test "on the wedding's day nobody can be asked, and it can still be booked" with scenarios {
  play(() => {
    (ann, dana) = (invited("Ann"), invited("Dana", :director))
    id = agreed_inquiry(ann)
    propose_terms(ann, id, Terms { ..dearer(), date: day("2027-03-02") })
    wait(28h)  // It's 13:00 UTC on March 2.
    expect log_ask(ann, id, "Hugo", 2, by: "2027-03-01") fails e
      and e.message == "That day has already passed."
    expect log_ask(ann, id, "Hugo", 2, by: "2027-03-02") fails e
      and e.message == "Choose a day before the wedding."
    expect number_of(ann) == 3
    for name in ["Mia", "Leo", "Hugo"] { log_yes(ann, id, name, 2) }
    dana.send(confirming(dana, id))
    expect stage_of(ann, id) is :booked
  })
}

test "inquiries that are waiting come last, in the usual order, until their date passes"
    with scenarios, test_tabs {
  play(() => {
    ann = invited("ann")
    later = proposed(ann, "Priya", "Tom", "2027-07-03", "Quay House", 31_000)
    tomorrow = proposed(ann, "Zoe", "Sam", "2027-03-02", "Orchard Hall", 12_800)
    log_ask(ann, proposed(ann, "Eve", "Noah", "2027-10-09", "Alder Barn", 9_000), "Eve", 1)
    _ = ann.send(Server.book.start("Yuki", "Ravi"))
    log_yes(ann, later, "Tom", 1)
    log_ask(ann, later, "Priya", 1)
    for name in ["Zoe", "Sam"] { log_ask(ann, tomorrow, name, 1, by: "2027-03-01") }
    expect to_ask_of(ann).filter(line => not line.contains("reply by"))
      == ["1", "Eve & Noah", "Yuki & Ravi", "Waiting for replies", "Zoe & Sam", "Priya & Tom"]
    wait(72h)
    expect to_ask_of(ann).filter(line => not line.contains("reply by"))
      == ["1", "Zoe & Sam", "Eve & Noah", "Yuki & Ravi", "Waiting for replies", "Priya & Tom"]
  })
}

test "people go on waiting when their planner is disabled, and the inquiry is handed over"
    with scenarios, test_tabs {
  play(() => {
    (dana, (ann, ann_id), (bo, bo_id)) =
      (signed_in("admin"), invited_with_id("Ann"), invited_with_id("Bo"))
    id = dearer_inquiry(ann)
    ask_all_three(ann, id)
    _ = dana.send(Server.people.set_disabled(ann_id, true))
    expect_all_waiting(dana, dana, id, "Mar 8, 2027", notices: [ann_is_disabled])
    tab = dana.open_tab("/to-ask")
    expect tab.is_visible(ann_is_disabled)
    expect not tab.is_visible("Log an ask of Mia")
    hand_over_to(dana, id, bo_id)
    expect_all_waiting(bo, dana, id, "Mar 8, 2027")
  })
}

test "a revision that arrives while an ask is being logged isn't given that ask"
    with scenarios, test_tabs {
  play(() => {
    ann = invited("ann")
    id = dearer_inquiry(ann)
    _ = ann.send(Server.book.start("Yuki", "Ravi"))
    ask_all_three(ann, id)
    tab = ann.open_tab("/to-ask")
    tab.click("Log an ask of Hugo")
    propose_terms(ann, id, Terms { ..dearer(), price: 25_500 })
    expect becomes_true(15s, () => tab.has_text(css("dialog"), "so this can't be logged."))
    tab.click("Log the ask")
    expect tab.is_visible("Version 2 has been replaced by version 3.")
    expect who_is_asked(ann, id).is_empty()
  })
}

test "of an ask and a revision that race, nobody is left waiting about the old price"
    with scenarios {
  play(() => {
    ann = invited("ann")
    id = dearer_inquiry(ann)
    asking = Server.asks.log(id, seen_of(ann, id, "Hugo"), 2, day("2027-03-08"), :phone, "")
    cheaper = calls.Edit.of(some(dearer()), some(Terms { ..dearer(), price: 25_500 }))
    simulate(only: [], () => {
      statuses = tasks.map_index(2, turn => {
        if turn == 0 { return ann.post_call(asking).status() }
        ann.post_call(Server.proposals.propose(id, cheaper, "")).status()
      })

      is_logged = newest_lines(ann, id, 2)[1] == "asked Hugo about version 2 by phone"
      expect statuses == [if is_logged { 200 } else { 400 }, 200]
      expect who_is_asked(ann, id).is_empty()
    })
  })
}
