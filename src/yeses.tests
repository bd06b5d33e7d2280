import test_tabs { BrowserTab, css }
import server/scenarios { becomes_true, wait }
import ../share/terms { Terms }
import ./helpers {
  add_father, agreed_inquiry, barn, day, invited, log_yes, mia_and_leo, person_named, propose_terms,
  seen_of, set_topics, signed_in, take_back_yes,
}
import ./history
import ./main { play }

// Reads Hugo's card, which is the last: its verdict, and then each topic with what he's to hear.
fn hugos_card(tab: BrowserTab) -> List<Text> {
  tab.texts(css(".person:last-child .verdict, .person:last-child dt, .person:last-child dd"))
}

test "each person is shown exactly what has changed for them since their yes"
    with scenarios, test_tabs {
  play(() => {
    ann = invited("ann")
    id = agreed_inquiry(ann)
    moved = Terms { ..barn(), venue: "The Glasshouse" }
    propose_terms(ann, id, moved)
    log_yes(ann, id, "Mia", 2)
    tab = ann.open_tab("/inquiries/{id}")
    expect tab.texts(css(".verdict")) == [
      "Yes to version 2",
      "Changed since their yes to version 1",
      "Yes to version 1 still stands",
    ]
    expect tab.texts(css(".points dd")) == ["Alder Barn → The Glasshouse"]

    propose_terms(ann, id, Terms { ..moved, guests: 140, price: 26_000 })
    propose_terms(ann, id, Terms { ..moved, price: 27_000 })
    tab.reload()
    expect hugos_card(tab) == [
      "Changed since their yes to version 1",
      "Guest count",
      "120 changed to 140, and changed back",
      "Price",
      "$24,000 → $27,000",
    ]
  })
}

test "a message tells someone about their own topics, and no others" with scenarios, test_tabs {
  play(() => {
    ann = invited("ann")
    id = agreed_inquiry(ann)
    propose_terms(ann, id, Terms { ..barn(), venue: "The Glasshouse", guests: 140 })
    propose_terms(ann, id, Terms { ..barn(), venue: "The Glasshouse", price: 27_000 })
    tab = ann.open_tab("/inquiries/{id}")
    tab.click("Copy a message for Hugo")
    expect tab.copied() == """
      Hi Hugo,

      Here's what is new for you in the plan for Mia & Leo, since your yes to version 1:

      - Guest count: 120 (it went to 140 for a while, and is back as you agreed)
      - Price: $27,000 (it was $24,000)

      Can we count on your yes to version 3?

      ann
      """

    tab.click("Contact details for Hugo")
    tab.type("Email", "hugo@example.org")
    tab.click("Save")
    link = tab.attribute("Email the message to Hugo", "href") else ""
    expect link.starts_with("mailto:hugo@example.org?subject=Mia%20%26%20Leo&body=Hi%20Hugo")
  })
}

test "a planner logs a yes, and takes it back" with scenarios, test_tabs {
  play(() => {
    ann = invited("ann")
    id = mia_and_leo(ann)
    add_father(ann, id)
    tab = ann.open_tab("/inquiries/{id}")
    unasked: List<Text> = ["No yes yet", "Guest count", "120", "Price", "$24,000"]
    expect hugos_card(tab) == unasked
    tab.click("Copy a message for Hugo")
    expect (tab.copied() else "").contains(
      "Here's your part of the plan for Mia & Leo:\n\n- Guest count: 120\n- Price: $24,000\n\n"
    )

    tab.click("Log a yes from Hugo")
    expect tab.texts(css(".agreed-terms strong")) == ["120", "$24,000"]
    tab.type("How?", "email")
    tab.click("Log the yes")
    expect tab.texts(css(".verdict")) == ["No yes yet", "No yes yet", "Yes to version 1"]

    tab.click("More for Hugo")
    tab.click("Take back their yes")
    tab.type("Note (optional)", "He wants to sleep on it.")
    tab.click("Take it back")
    expect hugos_card(tab) == unasked and tab.is_visible("He wants to sleep on it.")
    expect tab.texts(css(".what"))[..2] == [
      "ann took back Hugo's yes to version 1",
      "ann logged Hugo's yes to version 1, given by email",
    ]
  })
}

test "a revision that arrives while a yes is being logged isn't given that yes"
    with scenarios, test_tabs {
  play(() => {
    ann = invited("ann")
    id = mia_and_leo(ann)
    add_father(ann, id)
    tab = ann.open_tab("/inquiries/{id}")
    tab.click("Log a yes from Hugo")
    propose_terms(ann, id, Terms { ..barn(), price: 30_000 })
    expect becomes_true(15s, () => tab.has_text(css("dialog"), "Version 1 has been replaced."))
    expect tab.texts(css(".agreed-terms strong")) == ["120", "$24,000"]
    tab.click("Log the yes")
    expect hugos_card(tab) == ["Changed since their yes to version 1", "Price", "$24,000 → $30,000"]
  })
}

test "a late yes to an earlier version counts only for those it would have survived for"
    with scenarios {
  play(() => {
    ann = invited("ann")
    id = mia_and_leo(ann)
    add_father(ann, id)
    propose_terms(ann, id, Terms { ..barn(), venue: "The Glasshouse" })
    for name in ["Leo", "Hugo"] { log_yes(ann, id, name, 1) }
    expect person_named(ann, id, "Hugo").agrees and not person_named(ann, id, "Leo").agrees
  })
}

test "a planner picks the version that a late letter agreed to" with scenarios, test_tabs {
  play(() => {
    ann = invited("ann")
    id = mia_and_leo(ann)
    add_father(ann, id)
    propose_terms(ann, id, Terms { ..barn(), venue: "The Glasshouse" })
    tab = ann.open_tab("/inquiries/{id}")
    tab.click("Log a yes from Hugo")
    tab.type("To which version?", "1")
    tab.click("Log the yes")
    expect hugos_card(tab) == ["Yes to version 1 still stands"]

    tab.click("More for Hugo")
    tab.click("Log a newer yes")
    tab.click("Log the yes")
    expect hugos_card(tab) == ["Yes to version 2"]
  })
}

test "someone who gains a topic says yes to the same version again" with scenarios, test_tabs {
  play(() => {
    ann = invited("ann")
    id = agreed_inquiry(ann)
    set_topics(ann, id, "Hugo", [:venue, :price])
    tab = ann.open_tab("/inquiries/{id}")
    expect hugos_card(tab)
      == ["Yes to version 1 doesn't cover", "Venue", "Alder Barn newly theirs to decide"]
    tab.click("Log a yes from Hugo")
    tab.click("Log the yes")
    expect hugos_card(tab) == ["Yes to version 1"]
  })
}

test "a late yes is logged if it covers a topic that the saved one doesn't"
    with scenarios, test_tabs {
  play(() => {
    ann = invited("ann")
    id = agreed_inquiry(ann)
    (gains_it_first, is_moved) = (each(true, false), each(false, true))
    if gains_it_first { set_topics(ann, id, "Hugo", [:venue, :guests, :price]) }
    (moved, later) =
      (Terms { ..barn(), venue: "The Glasshouse" }, Terms { ..barn(), date: day("2027-09-25") })
    propose_terms(ann, id, if is_moved { moved } else { later })
    if not gains_it_first { set_topics(ann, id, "Hugo", [:venue, :guests, :price]) }

    tab = ann.open_tab("/inquiries/{id}")
    tab.click("Log a yes from Hugo")
    tab.type("To which version?", "1")
    tab.click("Log the yes")
    card: List<Text> = if is_moved {
      ["Changed since their yes to version 1", "Venue", "Alder Barn → The Glasshouse"]
    } else {
      ["Yes to version 1 still stands"]
    }

    expect hugos_card(tab) == card
    lines = tab.texts(css(".what"))
    expect lines[0] == "ann logged Hugo's yes to version 1, given by phone"
    expect not lines.any(line => line.contains("took back"))
    expect log_yes(ann, id, "Hugo", 1) fails e
      and e.message == "Hugo's yes to version 1 is already logged."
  })
}

const lost_topic = "No longer theirs to decide, but it changed while it was."

test "taking the price away from someone doesn't bring back the yes that it ended"
    with scenarios, test_tabs {
  play(() => {
    ann = invited("ann")
    id = agreed_inquiry(ann)
    propose_terms(ann, id, Terms { ..barn(), price: 30_000 })
    set_topics(ann, id, "Hugo", [:guests])
    expect hugos_card(ann.open_tab("/inquiries/{id}"))
      == ["Changed since their yes to version 1", "Price", "$24,000 → $30,000 {lost_topic}"]
    expect log_yes(ann, id, "Hugo", 1) fails e and e.message.contains("already logged")
    log_yes(ann, id, "Hugo", 2)
    expect person_named(ann, id, "Hugo").agrees
  })
}

test "a card doesn't say that a price came in while it was theirs, if it came afterward"
    with scenarios, test_tabs {
  play(() => {
    ann = invited("ann")
    id = agreed_inquiry(ann)
    propose_terms(ann, id, Terms { ..barn(), price: 27_500 })
    set_topics(ann, id, "Hugo", [:guests])
    propose_terms(ann, id, Terms { ..barn(), price: 40_000 })
    (tab, verdict) = (ann.open_tab("/to-ask"), "Changed since their yes to version 1")
    expect hugos_card(tab) == [Text(verdict), "Price", "$24,000 → $40,000 {lost_topic}"]
    tab.click("Copy a message for Hugo")
    expect (tab.copied() else "").contains("\n\n- Price: $40,000 (it was $24,000)\n\n")

    propose_terms(ann, id, barn())
    tab.reload()
    expect hugos_card(tab)
      == [Text(verdict), "Price", "$24,000 changed to $40,000, and changed back {lost_topic}"]
    expect not person_named(ann, id, "Hugo").agrees
  })
}

test "a topic that's given by mistake and taken away again doesn't end a yes"
    with scenarios, test_tabs {
  play(() => {
    ann = invited("ann")
    id = agreed_inquiry(ann)
    propose_terms(ann, id, Terms { ..barn(), venue: "The Glasshouse" })
    set_topics(ann, id, "Hugo", [:venue, :guests, :price])
    set_topics(ann, id, "Hugo", [:guests, :price])
    expect hugos_card(ann.open_tab("/inquiries/{id}")) == ["Yes to version 1 still stands"]
  })
}

test "a yes that a revision ended isn't brought back by logging it again, late" with scenarios {
  play(() => {
    ann = invited("ann")
    id = agreed_inquiry(ann)
    propose_terms(ann, id, Terms { ..barn(), price: 30_000 })
    set_topics(ann, id, "Hugo", [:guests])
    take_back_yes(ann, id, "Hugo")
    log_yes(ann, id, "Hugo", 1)
    expect person_named(ann, id, "Hugo").points.map(point => point.topic) == [:price]
  })
}

test "a change from before someone was added didn't happen to a topic of theirs" with scenarios {
  play(() => {
    ann = invited("ann")
    id = mia_and_leo(ann)
    propose_terms(ann, id, Terms { ..barn(), price: 30_000 })
    add_father(ann, id)
    set_topics(ann, id, "Hugo", [:guests])
    log_yes(ann, id, "Hugo", 1)
    expect person_named(ann, id, "Hugo").agrees
  })
}

test "a yes that makes no sense is refused, with the reason" with scenarios {
  play(() => {
    ann = invited("ann")
    id = mia_and_leo(ann)
    propose_terms(ann, id, Terms { ..barn(), guests: 90 })
    log_yes(ann, id, "Mia", 2)
    for (version, message) in [
      (0, "There's no version 0 to agree to."),
      (3, "There's no version 3 to agree to."),
      (1, "Mia has agreed to version 2, which is later."),
      (2, "Mia's yes to version 2 is already logged."),
    ] {
      expect log_yes(ann, id, "Mia", version) fails e and e.message == message
    }

    expect take_back_yes(ann, id, "Leo") fails e and e.message == "Leo has no yes to take back."
  })
}

test "a yes doesn't cover a topic that was added after the planner looked" with scenarios {
  play(() => {
    ann = invited("ann")
    id = mia_and_leo(ann)
    add_father(ann, id)
    behind = seen_of(ann, id, "Hugo")
    set_topics(ann, id, "Hugo", [:date, :guests, :price])
    expect ann.send(Server.yeses.log(id, behind, 1, :phone, "")) fails e
      and e.code == "changed_elsewhere"
  })
}

test "only the planner logs a yes or takes one back" with scenarios, test_tabs {
  play(() => {
    ann = invited("ann")
    id = mia_and_leo(ann)
    log_yes(ann, id, "Mia", 1)
    other = if each(true, false) { invited("bo") } else { signed_in("admin") }
    expect not other.open_tab("/inquiries/{id}").is_visible("Log a yes from Leo")

    expect log_yes(other, id, "Leo", 1) fails e and e.kind is :forbidden
    expect take_back_yes(other, id, "Mia") fails e and e.kind is :forbidden
  })
}

test "a yes whose reply is lost is logged once" with scenarios, test_tabs {
  play(() => {
    ann = invited("ann")
    id = mia_and_leo(ann)
    tab = ann.open_tab("/inquiries/{id}")
    tab.click("Log a yes from Mia")
    tab.set_network(:lost_reply(1))
    tab.click("Log the yes")
    wait(45s)
    expect tab.count(css("dialog")) == 0 and tab.is_visible("Yes to version 1")
    expect ann.send(Server.history.list(id)).count(line => line.kind is :yes) == 1
  })
}
