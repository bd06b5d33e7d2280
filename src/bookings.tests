import tasks
import test_tabs { css }
import server/scenarios { kill, start, wait }
import ../share/terms { Terms }
import ./book
import ./details
import ./helpers {
  agreed_inquiry, barn, book_and_reopen, cautions_on, confirming, day, invited, log_yes,
  mia_and_leo, propose_terms, reopen_booking, set_topics, signed_in, stage_of, take_back_yes,
  take_off,
}
import ./history
import ./main { play }
import ./proposals

test "the director confirms once nobody is left to ask" with scenarios, test_tabs {
  play(() => {
    (ann, director) = (invited("ann"), signed_in("admin"))
    id = agreed_inquiry(ann)
    propose_terms(ann, id, Terms { ..barn(), venue: "The Glasshouse" })
    tab = director.open_tab("/inquiries/{id}")
    expect tab.is_visible("Still to ask about version 2: Mia and Leo.")
    expect not tab.is_visible("Confirm version 2")
    expect director.send(confirming(director, id)) fails e
      and e.message == "Version 2 still needs a yes from Mia and Leo."

    // Hugo has no say in the venue, so he isn't asked again.
    for name in ["Mia", "Leo"] { log_yes(ann, id, name, 2) }
    tab.reload()
    tab.click("Confirm version 2")
    expect tab.is_visible("Sat, Sep 18, 2027 at The Glasshouse, with 120 guests, for $24,000.")
    tab.click("Book it")
    expect tab.is_visible("Booked. Everyone said yes to the same wedding.")
    expect tab.texts(css(".what"))[0] == "Director confirmed the booking of version 2"
    kill()
    start([])
    expect stage_of(ann, id) is :booked
  })
}

test "a planner can't confirm, even their own" with scenarios, test_tabs {
  play(() => {
    ann = invited("ann")
    id = agreed_inquiry(ann)
    tab = ann.open_tab("/inquiries/{id}")
    expect tab.is_visible("It's with the director to confirm.")
      and not tab.is_visible("Confirm version 1")
    expect ann.send(confirming(ann, id)) fails e
      and e.message == "Only a director can confirm a booking."
  })
}

test "a replaced version isn't confirmed, even if everyone agrees to the new one"
    with scenarios, test_tabs {
  play(() => {
    (ann, director) = (invited("ann"), signed_in("admin"))
    id = agreed_inquiry(ann)
    tab = director.open_tab("/inquiries/{id}")
    tab.click("Confirm version 1")
    propose_terms(ann, id, Terms { ..barn(), price: 2_400 })
    for name in ["Mia", "Leo", "Hugo"] { log_yes(ann, id, name, 2) }

    // Once the page has heard of the revision, it stops the press itself. Until then the server
    // does.
    (delay, refusal) = each(
      (0s, "Version 1 has been replaced by version 2."),
      (15s, "That wasn't saved, because this has changed since you opened it."),
    )
    wait(delay)
    tab.click("Book it")
    expect tab.has_text(css("#notices"), refusal)
    expect stage_of(ann, id) is :ready
  })
}

test "a yes that's taken back after the director looked stops the booking" with scenarios {
  play(() => {
    (ann, director) = (invited("ann"), signed_in("admin"))
    id = agreed_inquiry(ann)
    behind = confirming(director, id)
    take_back_yes(ann, id, "Hugo")
    expect director.send(behind) fails e and e.message == "Version 1 still needs a yes from Hugo."
  })
}

test "the director is told of someone who was taken off, and of topics that nobody has"
    with scenarios, test_tabs {
  play(() => {
    (ann, director) = (invited("ann"), signed_in("admin"))
    id = agreed_inquiry(ann)
    behind = confirming(director, id)
    take_off(ann, id, "Hugo")
    expect director.send(behind) fails e and e.code == "changed_elsewhere"

    set_topics(ann, id, "Mia", [:date])
    set_topics(ann, id, "Leo", [:venue])
    expect director.open_tab("/inquiries/{id}").texts(css(".cautions li")) == [
      "Nobody has a say in the guest count and the price.",
      "Hugo was taken off this inquiry.",
      "Mia no longer has a say in the venue, the guest count and the price.",
      "Leo no longer has a say in the date, the guest count and the price.",
    ]

    tab = director.open_tab("/to-confirm")
    tab.click("Confirm version 1")
    expect tab.has_text(css("dialog"), "Hugo was taken off this inquiry.")
  })
}

test "there's no booking without a proposal, or without anyone to agree to it" with scenarios {
  play(() => {
    (ann, director) = (invited("ann"), signed_in("admin"))
    (blank, deserted) = (ann.send(Server.book.start("Zoe", "Sam")), mia_and_leo(ann))
    for name in ["Mia", "Leo"] { take_off(ann, deserted, name) }
    expect director.send(confirming(director, blank)) fails e
      and e.message == "Nothing has been proposed yet."
    expect director.send(confirming(director, deserted)) fails e
      and e.message == "This inquiry has no decision makers."
  })
}

test "a date can be confirmed until it's over everywhere" with scenarios {
  play(() => {
    (ann, director) = (invited("ann"), signed_in("admin"))
    id = mia_and_leo(ann)
    propose_terms(ann, id, Terms { ..barn(), date: day("2027-03-01") })
    for name in ["Mia", "Leo"] { log_yes(ann, id, name, 2) }
    wait(26h)  // It's 11:00 UTC on March 2.
    expect stage_of(ann, id) is :ready
    wait(2h)
    expect stage_of(ann, id) is :date_passed
    expect director.send(confirming(director, id)) fails e
      and e.message == "The wedding's date has already passed."
  })
}

test "a booking can't be revised, or confirmed twice" with scenarios, test_tabs {
  play(() => {
    (ann, director) = (invited("ann"), signed_in("admin"))
    id = agreed_inquiry(ann)
    director.send(confirming(director, id))
    tab = ann.open_tab("/inquiries/{id}")
    expect not tab.is_visible("Revise") and not tab.is_visible("More for Hugo")

    locked = "This wedding is booked. A director has to reopen it first."
    expect propose_terms(ann, id, Terms { ..barn(), guests: 10 }) fails e and e.message == locked
    expect take_off(ann, id, "Hugo") fails e and e.message == locked
    expect director.send(confirming(director, id)) fails e
      and e.message == "This booking has already been confirmed."
  })
}

test "another booking of the same venue on the same day is pointed out" with scenarios {
  play(() => {
    (ann, director) = (invited("ann"), signed_in("admin"))
    (booked, other) = (agreed_inquiry(ann), ann.send(Server.book.start("Zoe", "Sam")))
    (offered, is_clash) = each(
      (Terms { ..barn(), venue: "alder barn" }, true),
      (Terms { ..barn(), venue: "Alder  Barn" }, true),
      (Terms { ..barn(), venue: "Quay House" }, false),
      (Terms { ..barn(), date: day("2027-09-19") }, false),
    )
    propose_terms(ann, other, offered)
    expect cautions_on(ann, other).is_empty()

    director.send(confirming(director, booked))
    expected: List<Text> = if is_clash {
      ["Alder Barn is also booked on that day, for Mia & Leo."]
    } else {
      []
    }

    expect cautions_on(ann, other) == expected
    expect cautions_on(ann, booked).is_empty()
  })
}

test "punctuation doesn't hide a double booking" with scenarios {
  play(() => {
    (ann, dana) = (invited("ann"), signed_in("admin"))
    (booked, other) = (agreed_inquiry(ann), ann.send(Server.book.start("Zoe", "Sam")))
    propose_terms(ann, booked, Terms { ..barn(), venue: "St. Mary's Hall" })
    for name in ["Mia", "Leo"] { log_yes(ann, booked, name, 2) }
    dana.send(confirming(dana, booked))

    (offered, is_clash) = each(
      (Terms { ..barn(), venue: "St. Mary’s Hall" }, true),
      (Terms { ..barn(), venue: "St Marys Hall" }, true),
      (Terms { ..barn(), venue: "st marys-hall" }, true),
      (Terms { ..barn(), venue: "Saint Mary's Hall" }, false),
      (Terms { ..barn(), venue: "St. Mary’s Hall", date: day("2027-09-19") }, false),
    )
    propose_terms(ann, other, offered)
    clash: Text = "St. Mary's Hall is also booked on that day, for Mia & Leo."
    expect cautions_on(dana, other) == if is_clash { [clash] } else { List<Text>() }
  })
}

test "of a revision and a confirmation that race, exactly one is saved" with scenarios {
  play(() => {
    (ann, director) = (invited("ann"), signed_in("admin"))
    id = agreed_inquiry(ann)
    confirm_call = confirming(director, id)
    dearer = calls.Edit.of(some(barn()), some(Terms { ..barn(), price: 30_000 }))
    simulate(only: [], () => {
      statuses = tasks.map_index(2, turn => {
        if turn == 0 { return director.post_call(confirm_call).status() }
        ann.post_call(Server.proposals.propose(id, dearer, "")).status()
      })

      after = ann.send(Server.details.get(id))
      outcome = (statuses[0], statuses[1], after.stage, after.proposals.size)
      expect outcome == (200, 403, :booked, 1) or outcome == (400, 200, :asking, 2)
    })
  })
}

test "of two directors who race to book, one does, even if she reopens it at once" with scenarios {
  play(() => {
    (ann, directors) = (invited("ann"), [signed_in("admin"), invited("Dee", :director)])
    id = agreed_inquiry(ann)
    for director in directors { book_and_reopen(director, id) }
    begun = directors.map(director => confirming(director, id))
    simulate(only: [], () => {
      is_saved = tasks.map_index(2, turn => {
        if directors[turn].post_call(begun[turn]).status() != 200 { return false }
        reopen_booking(directors[turn], id)
        true
      })

      expect is_saved[0] != is_saved[1] and stage_of(ann, id) is :ready
    })
  })
}

test "a booking is confirmed once, even if the server crashes or its disk fails" with scenarios {
  play(() => {
    (ann, director) = (invited("ann"), signed_in("admin"))
    id = agreed_inquiry(ann)
    (same_call, call) = (director.with_header("idempotency-key", "k1"), confirming(director, id))
    _ = simulate(() => same_call.post_call(call))
    same_call.send(call)
    expect stage_of(ann, id) is :booked
    expect ann.send(Server.history.list(id)).count(line => line.kind is :booking) == 1
  })
}
