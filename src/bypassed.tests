import calls { Edit }
import test_tabs { css }
import server/scenarios { TestClient }
import ../share/terms { Terms }
import ./account { joined, signed_in }
import ./agreement { barn }
import ./deciders { person_named, Profile, set_topics }
import ./inquiry { Name }
import ./main { play }
import ./proposals { propose_terms }
import ./yeses { agreed_inquiry, log_yes }

fn rename_person(planner: TestClient, id: Str, name: Str, new_name: Name) {
  person = person_named(planner, id, name)
  change = Edit.of(person.profile, Profile { ..person.profile, name: new_name })
  _ = planner.send(Server.deciders.update(id, person.shown.id, change))
}

test "the director is told when a yes has passed to another name" with scenarios, test_tabs {
  play(() => {
    (ann, director) = (joined("ann"), signed_in("admin"))
    id = agreed_inquiry(ann)
    rename_person(ann, id, "Hugo", "Rosa")
    tab = director.open_tab("/to-confirm")
    expect tab.texts(css(".cautions li")) == ["Hugo was renamed to Rosa."]
    tab.click("Confirm version 1")
    expect tab.has_text(css("dialog"), "Hugo was renamed to Rosa.")
  })
}

test "the director is told when a yes stands only because its person lost a topic"
    with scenarios, test_tabs {
  play(() => {
    (ann, director) = (joined("ann"), signed_in("admin"))
    id = agreed_inquiry(ann)
    set_topics(ann, id, "Hugo", [:guests])
    propose_terms(ann, id, Terms { ..barn(), price: 90_000 })
    for name in ["Mia", "Leo"] { log_yes(ann, id, name, 2) }
    expect director.open_tab("/to-confirm").texts(css(".cautions li"))
      == ["Hugo no longer has a say in the price."]
  })
}
