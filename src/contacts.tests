import test_tabs { css }
import server/scenarios { anonymous, TestClient }
import server/two_worlds
import ./helpers {
  add_father, agreed_inquiry, cautions_on, edit_person, hand_over_to, history_of, invited,
  invited_with_id, mia_and_leo, person_named, post_phone, set_contact, signed_in, stage_of,
  take_off,
}
import ./main { play }
import ./book
import ./account
import ./history

fn listed_for(user: TestClient) -> List<Text> {
  user.send(Server.contacts.list(true)).map(listing => listing.name)
}

test "a planner can search their own families' details, and a director everyone's" with scenarios {
  play(() => {
    (ann, (bo, bo_id), director) = (invited("ann"), invited_with_id("bo"), signed_in("admin"))
    (id, other) = (mia_and_leo(ann), bo.send(Server.book.start("Zoe", "Sam")))
    add_father(ann, id)
    (by_phone, by_email) =
      (Contact { phone: "555 0142" }, Contact { email: Email.read("mia@example.org") })
    set_contact(ann, id, "Hugo", by_phone)
    set_contact(ann, id, "Mia", by_email)
    set_contact(bo, other, "Sam", Contact { phone: "555 0100" })
    expect ann.send(Server.contacts.list(true)) == [
      Listing { inquiry_id: id, name: "Mia", contact: by_email },
      Listing { inquiry_id: id, name: "Hugo", contact: by_phone },
    ]
    expect listed_for(bo) == ["Sam"] and listed_for(director) == ["Sam", "Mia", "Hugo"]
    expect director.send(Server.contacts.list(false)).is_empty()

    hand_over_to(director, id, bo_id)
    expect listed_for(ann).is_empty() and listed_for(bo) == ["Sam", "Mia", "Hugo"]
    set_contact(bo, id, "Mia", Contact {})
    expect listed_for(bo) == ["Sam", "Hugo"]
  })
}

test "the planner and the director see how to reach someone, and a colleague doesn't"
    with scenarios, test_tabs {
  play(() => {
    ann = invited("ann")
    id = mia_and_leo(ann)
    tab = ann.open_tab("/inquiries/{id}")
    tab.click("Contact details for Mia")
    tab.type("Phone", "+1 555 0142")
    tab.type("Email", "mia@example.org")
    tab.click("Save")

    shown: List<Text> = ["+1 555 0142", "mia@example.org"]
    expect tab.texts(css(".contact a")) == shown
    expect tab.attribute("+1 555 0142", "href") == "tel:+15550142"
    expect signed_in("admin").open_tab("/inquiries/{id}").texts(css(".contact a")) == shown

    bo = invited("bo")
    expect bo.open_tab("/inquiries/{id}").count(css(".contact")) == 0
    expect post_phone(bo, id, "Leo", "555 0100").status() == 403
  })
}

test "contact details go with the inquiry when it's handed over" with scenarios {
  play(() => {
    (ann, (bo, bo_id), director) = (invited("ann"), invited_with_id("bo"), signed_in("admin"))
    id = mia_and_leo(ann)
    _ = post_phone(ann, id, "Mia", "555 0142")
    hand_over_to(director, id, bo_id)
    expect person_named(ann, id, "Mia").contact is none
    expect person_named(bo, id, "Mia").contact == Contact { phone: "555 0142" }
  })
}

test "someone who is taken off and added again starts with no contact details" with scenarios {
  play(() => {
    ann = invited("ann")
    id = mia_and_leo(ann)
    add_father(ann, id)
    _ = post_phone(ann, id, "Hugo", "555 0142")
    take_off(ann, id, "Hugo")
    add_father(ann, id)
    expect person_named(ann, id, "Hugo").contact == Contact {}
  })
}

test "nothing that a colleague reads or does tells them a family's phone or email" with scenarios {
  set_time_limit(5m)
  one = Contact { phone: "555 0142", email: Email.read("mia@example.org") }
  other = Contact { phone: "555 0199", email: Email.read("mia@example.net") }
  two_worlds.run(play, worlds => {
    (ann, bo) = (invited("ann"), invited("bo"))
    id = mia_and_leo(ann)
    mia = person_named(bo, id, "Mia")
    _ = worlds.secretly_either(
      owner: ann,
      outsiders: [bo, anonymous()],
      () => ann.post_call(Server.contacts.update(id, mia.shown.id, Edit.of(Contact {}, one))),
      () => ann.post_call(Server.contacts.update(id, mia.shown.id, Edit.of(Contact {}, other))),
    )

    // The test can't make these calls up by itself.
    _ = bo.post_call(Server.account.rename(Edit.of("bo", "Bo")))

    // An edit that starts from the right details mustn't confirm the guess.
    guess = Edit.of(one, Contact {})
    _ = bo.post_call(Server.contacts.update(id, mia.shown.id, guess))
    _ = bo.post_call(Server.deciders.update(id, mia.shown.id, Edit.of(mia.profile, mia.profile)))
  })
}

test "the history says that a relation or a phone was updated, and not what to" with scenarios {
  play(() => {
    (ann, dee) = (invited("Ann"), invited("Dee", :director))
    id = agreed_inquiry(ann)
    earlier = history_of(ann, id)
    edit_person(ann, id, "Hugo", hugo => { hugo.relation = "Leo's uncle" })
    for user in [dee, ann] {
      set_contact(user, id, "Hugo", Contact { phone: "415 555 0142" })
    }

    // Ann's save of the same phone has added nothing.
    added: List<Text> = ["Dee updated the details of Hugo", "Ann updated the details of Hugo"]
    expect history_of(ann, id) == added + earlier
    expect ann.send(Server.history.list(id))[0].note == ""
    expect cautions_on(dee, id).is_empty() and stage_of(dee, id) is :ready
  })
}
