import email { Email }
import test_tabs { BrowserTab, css }
import server/scenarios { becomes_true, kill, start, TestClient, wait }
import ../share/terms { Terms }
import ./contacts { Contact }
import ./helpers {
  add_father, ask_all_three, barn, busy_agency, close_inquiry, confirming, dearer_inquiry,
  hand_over_to, invited, invited_with_id, log_yes, mia_and_leo, propose_terms, proposed,
  set_contact, signed_in, take_off,
}
import ./inquiry { Phone }
import ./main { play }

test "the first inquiry goes in an empty book" with scenarios, test_tabs {
  play(() => {
    tab = invited("ann").open_tab("/")
    expect tab.is_visible("The book is empty")
    tab.click("New inquiry")
    tab.type("One partner", " Mia ")
    tab.type("The other partner", "Leo")
    tab.click("Start inquiry")
    expect tab.texts(css("h1")) == ["Mia & Leo"]
    tab.click("Book")
    expect tab.texts(css(".couple")) == ["Mia & Leo"]
  })
}

test "the book has everyone's inquiries, with those that need attention first"
    with scenarios, test_tabs {
  play(() => {
    tab = busy_agency().bo.open_tab("/")
    expect tab.texts(css(".couple"))
      == ["Priya & Tom", "Zoe & Sam", "Mia & Leo", "Yuki & Ravi", "Ines & Marta", "Eve & Noah"]
    expect tab.texts(css("tbody .badge"))
      == ["Ready to confirm", "Asking", "Asking", "No proposal", "Booked", "Closed"]
    expect tab.texts(css(".tally")) == ["2 of 2", "0 of 3", "1 of 3", "2 of 2", "0 of 2"]
    expect tab.count(css(".dots .filled")) == 5
    expect tab.texts(css("tbody tr:nth-child(3) td"))[3..]
      == ["Sep 18, 2027", "The Glasshouse", "140", "$27,500", "ann"]

    tab.type("Search", "hugo")
    expect tab.texts(css(".couple")) == ["Zoe & Sam", "Mia & Leo"]
  })
}

test "the totals leave out what's closed, and weddings that have happened"
    with scenarios, test_tabs {
  play(() => {
    director = busy_agency().director
    expect director.open_tab("/").texts(css(".stats dd")) == ["4", "5", "1", "$18,250.50"]
    wait(168h)
    expect director.open_tab("/").texts(css(".stats dd")) == ["4", "5", "1", "$0"]
  })
}

test "Yeses sorts by how many are left to ask, waiting or not, and keeps its address"
    with scenarios, test_tabs {
  play(() => {
    ann = invited("ann")
    ask_all_three(ann, dearer_inquiry(ann))
    log_yes(ann, proposed(ann, "Zoe", "Sam", "2027-10-09", "Orchard Hall", 12_800), "Zoe", 1)
    tab = ann.open_tab("/")
    tab.click("Yeses")
    expect tab.address() == "/?sort=to_ask" and tab.texts(css(".tally")) == ["1 of 2", "0 of 3"]
    expect ann.open_tab("/?sort=-to_ask").texts(css(".tally")) == ["0 of 3", "1 of 2"]
  })
}

data Families { ann: TestClient, dana: TestClient, mia_and_leo: Text, priya_and_tom: Text }

// Ann plans the only two inquiries, and Dana is a director.
fn two_families() -> Families {
  (ann, dana) = (invited("ann"), signed_in("admin"))
  (first, second) = (mia_and_leo(ann), ann.send(Server.book.start("Priya", "Tom")))
  add_father(ann, first)
  set_contact(ann, first, "Hugo", contact("(415) 555-0142", "hugo.diaz@example.com"))
  set_contact(ann, first, "Mia", Contact { phone: "+1 415 555 0177" })
  set_contact(ann, second, "Tom", contact("628.555.2027", "tom@example.org"))
  Families { ann, dana, mia_and_leo: first, priya_and_tom: second }
}

fn contact(phone: Phone, address: Str) -> Contact { Contact { phone, email: Email.read(address) } }

// Each couple that's listed, followed by their lines.
fn listed(tab: BrowserTab) -> List<Text> { tab.texts(css(".couple, .match")) }

fn found(tab: BrowserTab, search: Str) -> List<Text> {
  tab.type("Search", search)
  listed(tab)
}

const mias_phone: Text = "Mia: +1 415 555 0177"
const hugos_phone: Text = "Hugo: (415) 555-0142"
const hugos_email: Text = "Hugo: hugo.diaz@example.com"
const toms_phone: Text = "Tom: 628.555.2027"

test "a phone number finds its inquiry, however it's written" with scenarios, test_tabs {
  play(() => {
    tab = two_families().ann.open_tab("/")
    for search in ["0142", "415-555-0142", "+1 (415) 555 0142"] {
      expect found(tab, search) == ["Mia & Leo", hugos_phone]
      expect tab.texts(css(".stats dd")) == ["2", "3", "0", "$0"]
    }

    copied = "\u{202d}+1\u{a0}(415)\u{a0}555\u{2011}0142\u{202c}"
    expect found(tab, copied) == ["Mia & Leo", hugos_phone]
    expect found(tab, "4155550177") == ["Mia & Leo", mias_phone]
    expect found(tab, "415 555") == ["Mia & Leo", mias_phone, hugos_phone]
    for search in ["555", "0143", "tel 0142"] {
      expect found(tab, search).is_empty()
      expect tab.texts(css(".stats dd")) == ["2", "3", "0", "$0"]
    }
  })
}

test "part of an email finds its inquiry, if it has the @" with scenarios, test_tabs {
  play(() => {
    tab = two_families().ann.open_tab("/")
    expect found(tab, " Hugo.Diaz@Example.com ") == ["Mia & Leo", hugos_email]
    expect found(tab, "@example")
      == ["Mia & Leo", hugos_email, "Priya & Tom", "Tom: tom@example.org"]
    expect found(tab, "example.com").is_empty()
  })
}

test "a search finds what's in the columns too, with no line" with scenarios, test_tabs {
  play(() => {
    Families { ann, mia_and_leo: id, .. } = two_families()
    tab = ann.open_tab("/")
    expect found(tab, "2027") == ["Mia & Leo", "Priya & Tom", toms_phone]
    expect found(tab, "hugo barn") == ["Mia & Leo"]
    expect found(tab, "") == ["Mia & Leo", "Priya & Tom"]

    // Each of these is tried as a phone or an email, and matches nobody's.
    propose_terms(ann, id, Terms { ..barn(), venue: "Barn @ Alder (1890)" })
    tab.reload()
    for search in ["2027-09-18", "24000", "120 2027", "(1890)", "barn @", "@ alder"] {
      expect found(tab, search) == ["Mia & Leo"]
    }

    // A row that's found both ways is listed once.
    set_contact(ann, id, "Leo", Contact { phone: "555 1890" })
    tab.reload()
    expect found(tab, "1890") == ["Mia & Leo", "Leo: 555 1890"]
  })
}

test "a closed or booked inquiry is found too, unless it's filtered out" with scenarios, test_tabs {
  play(() => {
    Families { ann, dana, mia_and_leo: booked, priya_and_tom } = two_families()
    close_inquiry(ann, priya_and_tom)
    expect found(dana.open_tab("/"), "555-2027") == ["Priya & Tom", toms_phone]
    tab = ann.open_tab("/")
    expect found(tab, "555-2027") == ["Priya & Tom", toms_phone]
    tab.click("Filter by Stage")
    tab.click(css("label", showing: "Asking"))
    expect listed(tab).is_empty()
    expect found(tab, "0142") == ["Mia & Leo", hugos_phone]

    for name in ["Mia", "Leo", "Hugo"] { log_yes(ann, booked, name, 1) }
    dana.send(confirming(dana, booked))
    expect found(ann.open_tab("/"), "0142") == ["Mia & Leo", hugos_phone]
  })
}

test "what a number finds is sorted and paged like any other rows" with scenarios, test_tabs {
  play(() => {
    ann = two_families().ann
    for name in ["Zoe", "Eve", "Ines"] {
      id = ann.send(Server.book.start(name, "Sam"))
      set_contact(ann, id, name, Contact { phone: "555 0100" })
    }

    tab = ann.open_tab("/?search=0100&sort=title&page_size=2&page=2")
    expect listed(tab) == ["Zoe & Sam", "Zoe: 555 0100"]
    tab.click("Previous page")
    expect tab.texts(css(".couple")) == ["Eve & Sam", "Ines & Sam"] and tab.is_visible("1–2 of 3")
    tab.click("Couple")
    expect tab.texts(css(".couple")) == ["Zoe & Sam", "Ines & Sam"]
  })
}

test "a phone or email that's been changed or erased finds nothing" with scenarios, test_tabs {
  play(() => {
    Families { ann, dana, mia_and_leo: id, .. } = two_families()
    (tab, left_open) = (ann.open_tab("/"), dana.open_tab("/"))
    expect found(left_open, "0142") == ["Mia & Leo", hugos_phone]
    expect found(tab, "0142") == ["Mia & Leo", hugos_phone]
    tab.click("Mia & Leo")
    tab.click("Contact details for Hugo")
    tab.type("Phone", "415-555-0199")
    tab.click("Save")
    tab.back()
    expect tab.value("Search") == "0142" and listed(tab).is_empty()
    expect found(tab, "0199") == ["Mia & Leo", "Hugo: 415-555-0199"]
    expect becomes_true(15s, () => listed(left_open).is_empty())

    kill()
    start([])
    tab.reload()
    expect found(tab, "0142").is_empty()
    expect found(tab, "0199") == ["Mia & Leo", "Hugo: 415-555-0199"]

    expect found(tab, "").size == 2
    take_off(ann, id, "Hugo")
    set_contact(ann, id, "Mia", Contact {})
    for search in ["0199", "hugo.diaz@", "0177"] { expect found(tab, search).is_empty() }
  })
}

test "a colleague finds nobody by their phone or email until it's handed to them"
    with scenarios, test_tabs {
  play(() => {
    (Families { ann, dana, mia_and_leo: id, .. }, (bo, bo_id)) =
      (two_families(), invited_with_id("bo"))
    (anns, bos) = (ann.open_tab("/"), bo.open_tab("/"))
    expect found(bos, "2027") == ["Mia & Leo"]
    expect found(bos, "@example").is_empty() and found(bos, "0142").is_empty()
    expect found(anns, "0142") == ["Mia & Leo", hugos_phone]
    expect anns.received_text().contains("555-0142")
    expect not bos.received_text().contains("555-0142")

    hand_over_to(dana, id, bo_id)
    expect becomes_true(15s, () => listed(bos) == ["Mia & Leo", hugos_phone])
    expect becomes_true(15s, () => listed(anns).is_empty())
  })
}

test "with no network, the columns are still searched, and the book says what's to come"
    with scenarios, test_tabs {
  play(() => {
    (tab, notice) = (two_families().ann.open_tab("/"), "Still looking through phones and emails…")
    tab.set_network(:offline)
    expect found(tab, "hugo") == ["Mia & Leo"] and not tab.is_visible(notice)
    expect found(tab, "2027") == ["Mia & Leo"] and tab.is_visible(notice)
    wait(1m)
    expect listed(tab) == ["Mia & Leo"] and tab.is_visible(notice)
    tab.set_network(:ok)
    expect becomes_true(15s, () => listed(tab) == ["Mia & Leo", "Priya & Tom", toms_phone])
    expect not tab.is_visible(notice)
  })
}
