import test_tabs { css }
import server/scenarios
import ./book
import ./helpers {
  add_father, invited, mia_and_leo, person_named, seen_of, set_topics, signed_in, take_off,
}
import ./main { play }

test "a planner adds a parent, changes their say, and takes them off" with scenarios, test_tabs {
  play(() => {
    ann = invited("ann")
    tab = ann.open_tab("/inquiries/{mia_and_leo(ann)}")
    expect tab.texts(css(".person h3")) == ["Mia", "Leo"]
    expect tab.texts(css(".person:first-child .topics li"))
      == ["Date", "Venue", "Guest count", "Price"]

    tab.click("Add a person")
    tab.type("Name", "Hugo")
    tab.click("Add them")
    expect tab.is_visible("Choose at least one topic.")
    tab.click("Price")
    tab.click("Date")
    tab.click("Add them")
    expect tab.texts(css(".person:last-child .topics li")) == ["Date", "Price"]

    tab.click("More for Hugo")
    tab.click("Edit details and topics")
    tab.type("Name", "Hugo Reyes")
    tab.click("Date")
    tab.click("Save")
    expect tab.texts(css(".person:last-child .topics li")) == ["Price"]

    tab.click("More for Hugo Reyes")
    tab.click("Take off this inquiry")
    tab.click("Take off")
    expect tab.texts(css(".person h3")) == ["Mia", "Leo"]
    expect tab.texts(css(".what"))[..4] == [
      "ann took Hugo Reyes off the inquiry",
      "ann changed Hugo Reyes's say to the price",
      "ann renamed Hugo to Hugo Reyes",
      "ann added Hugo, with a say in the date and the price",
    ]
  })
}

test "two people on one inquiry can't have the same name" with scenarios {
  play(() => {
    ann = invited("ann")
    id = mia_and_leo(ann)
    (leo, twin) = (person_named(ann, id, "Leo"), Profile { name: " MIA", topics: [:date] })
    renaming = Server.deciders.update(id, leo.shown.id, Edit.of(leo.profile, twin))
    expect ann.send(Server.deciders.add(id, twin)) fails e and e.field == "name"
    expect ann.send(renaming) fails e and e.field == "name"
    expect ann.send(Server.book.start("Sam", "sam")) fails e and e.field == "second"
  })
}

test "only the planner records people" with scenarios, test_tabs {
  play(() => {
    id = mia_and_leo(invited("ann"))
    other = if each(true, false) { invited("bo") } else { signed_in("admin") }
    tab = other.open_tab("/inquiries/{id}")
    expect not tab.is_visible("Add a person") and not tab.is_visible("More for Mia")

    expect add_father(other, id) fails e and e.kind is :forbidden
    expect set_topics(other, id, "Mia", [:date]) fails e and e.kind is :forbidden
    expect take_off(other, id, "Mia") fails e and e.kind is :forbidden
  })
}

test "someone who has changed or gone isn't taken off from a screen that's behind" with scenarios {
  play(() => {
    ann = invited("ann")
    id = mia_and_leo(ann)
    behind = Server.deciders.remove(id, seen_of(ann, id, "Leo"))
    set_topics(ann, id, "Leo", [:venue])
    expect ann.send(behind) fails e and e.code == "changed_elsewhere"

    take_off(ann, id, "Leo")
    expect ann.send(behind) fails e and e.message == "That person is no longer on this inquiry."
  })
}
