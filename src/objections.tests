import test_tabs { css }
import server/scenarios
import ./details
import ./helpers {
  agreed_dearer_inquiry, agreed_inquiry, barn, cautions_on, confirming, dearer,
  hugo_refuses_the_venue_and_loses_it, invited, log_no, log_yes, person_named, propose_terms,
  rename_person, rosa_refuses_the_venue, signed_in, stage_of, take_off,
}
import ./main { play }

test "the director is told of a no that has been answered, and can confirm"
    with scenarios, test_tabs {
  play(() => {
    (ann, dana) = (invited("ann"), signed_in("admin"))
    id = agreed_dearer_inquiry(ann)
    rosa_refuses_the_venue(ann, id)
    log_yes(ann, id, "Rosa", 2)
    tab = dana.open_tab("/to-confirm")
    expect tab.texts(css(".cautions li")) == ["Rosa said no to this venue in version 2."]
    tab.click("Confirm version 2")
    expect tab.has_text(css("dialog"), "Rosa said no to this venue in version 2.")
    tab.click("Book it")
    expect stage_of(dana, id) is :booked
  })
}

test "the director is told of a no from someone who has lost that topic, or been taken off"
    with scenarios {
  play(() => {
    (ann, dana) = (invited("ann"), signed_in("admin"))
    id = agreed_dearer_inquiry(ann)
    hugo_refuses_the_venue_and_loses_it(ann, id)
    as_before = if each(true, false) {
      log_yes(ann, id, "Hugo", 2)
      "Hugo no longer has a say in the venue."
    } else {
      take_off(ann, id, "Hugo")
      "Hugo was taken off this inquiry."
    }

    expect stage_of(dana, id) is :ready
    expect cautions_on(dana, id) == [as_before, "Hugo said no to this venue in version 2."]
  })
}

test "each refused value has one caution, while the current version has it" with scenarios {
  play(() => {
    (ann, dana) = (invited("ann"), signed_in("admin"))
    id = agreed_dearer_inquiry(ann)
    log_no(ann, id, "Leo", 2, [:venue, :guests, :price])
    log_no(ann, id, "Leo", 2, [:guests])
    propose_terms(ann, id, Terms { ..dearer(), venue: "ALDER BARN", price: 25_500 })
    log_yes(ann, id, "Leo", 3)
    expect cautions_on(dana, id) == [
      "Leo said no to this venue in version 2.",
      "Leo said no to this guest count in version 2.",
    ]

    propose_terms(ann, id, Terms { ..dearer(), venue: "The Glasshouse", guests: 140 })
    rename_person(ann, id, "Leo", "Leon")
    expect cautions_on(dana, id)
      == ["Leo was renamed to Leon.", "Leon said no to this price in version 2."]
  })
}

test "a curly apostrophe is a revision, and doesn't hide a no from the director" with scenarios {
  play(() => {
    (ann, dana) = (invited("ann"), signed_in("admin"))
    id = agreed_inquiry(ann)
    propose_terms(ann, id, Terms { ..barn(), venue: "Mary's Barn" })
    log_no(ann, id, "Mia", 2, [:venue])
    propose_terms(ann, id, Terms { ..barn(), venue: "Mary’s Barn" })
    expect dana.send(Server.details.get(id)).proposals.last()?.terms.venue == "Mary’s Barn"
    expect person_named(ann, id, "Mia").noes.map(no => no.stands) == [false]
    expect cautions_on(dana, id) == ["Mia said no to this venue in version 2."]
  })
}

test "a booking is refused over a no that came and was answered after the director looked"
    with scenarios {
  play(() => {
    (ann, dana) = (invited("ann"), signed_in("admin"))
    id = agreed_dearer_inquiry(ann)
    behind = confirming(dana, id)
    log_no(ann, id, "Leo", 2, [:date])
    log_yes(ann, id, "Leo", 2)
    expect dana.send(behind) fails e and e.code == "changed_elsewhere"
  })
}
