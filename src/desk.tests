import test_tabs { css }
import server/scenarios { becomes_true, kill, start, TestClient, wait }
import ./helpers {
  agreed_inquiry, ann_is_disabled, barn, busy_agency, close_inquiry, confirming, id_of, invited,
  invited_with_id, log_yes, propose_terms, proposed, signed_in, to_ask_of,
}
import ./main { play }
import ./people
import ./book

test "a planner works through their own people to ask" with scenarios, test_tabs {
  play(() => {
    agency = busy_agency()
    expect agency.bo.open_tab("/to-ask").texts(css(".person h3")) == ["Zoe", "Sam", "Hugo"]

    tab = agency.ann.open_tab("/to-ask")
    expect tab.texts(css("section h2")) == ["Mia & Leo", "Yuki & Ravi"]
    expect tab.texts(css(".person h3")) == ["Leo", "Hugo"] and tab.texts(css("nav .count")) == ["2"]
    expect tab.texts(css(".person:first-child dd"))
      == ["Alder Barn → The Glasshouse", "120 → 140", "$24,000 → $27,500"]

    tab.click("Log a yes from Leo")
    tab.click("Log the yes")
    expect tab.texts(css(".person h3")) == ["Hugo"] and tab.texts(css("nav .count")) == ["1"]
    tab.click("Log a yes from Hugo")
    tab.click("Log the yes")
    expect tab.texts(css("section h2")) == ["Yuki & Ravi"] and tab.count(css("nav .count")) == 0
    expect tab.count(css("dialog")) == 0
  })
}

test "nobody is to be asked about a date that has passed" with scenarios, test_tabs {
  play(() => {
    _ = busy_agency()
    wait(3_012h)  // It's late on July 4, and Zoe and Sam were offered July 3.
    tab = signed_in("bo").open_tab("/to-ask")
    expect tab.is_visible("The date has passed. This needs a new one, or to be closed.")
    expect tab.count(css(".person")) == 0 and tab.count(css("nav .count")) == 0
  })
}

test "a booking joins the director's list as its last yes is logged" with scenarios, test_tabs {
  play(() => {
    agency = busy_agency()
    tab = agency.director.open_tab("/to-confirm")
    expect tab.texts(css("hgroup h2")) == ["Priya & Tom"] and tab.texts(css("nav .count")) == ["1"]

    for name in ["Leo", "Hugo"] { log_yes(agency.ann, agency.mia_and_leo, name, 3) }
    expect becomes_true(15s, () => tab.texts(css("hgroup h2")) == ["Mia & Leo", "Priya & Tom"])
    tab.click("Confirm version 3")
    tab.click("Book it")
    expect tab.is_visible("Mia & Leo is booked.") and tab.texts(css("hgroup h2")) == ["Priya & Tom"]
    expect tab.texts(css(".agreed li")) == ["Priya: Yes to version 1", "Tom: Yes to version 1"]
    expect agency.ann.send(Server.desk.to_confirm()).is_empty()
  })
}

test "an empty desk says so" with scenarios, test_tabs {
  play(() => {
    expect invited("ann")
      .open_tab("/to-ask")
      .is_visible("None of your inquiries is waiting for anyone.")
    expect signed_in("admin")
      .open_tab("/to-confirm")
      .is_visible("No booking is waiting for you to confirm it.")
  })
}

// The ids are of Ann's inquiries.
data WithoutAnn {
  dana: TestClient,
  eve: TestClient,
  bo: TestClient,
  mia_and_leo: Text,
  other_open: List<Text>,
  finished: List<Text>,
}

// Ann had an inquiry at each stage when Dana, who has one of her own, disabled her.
fn without_ann() -> WithoutAnn {
  (dana, eve, (ann, ann_id)) =
    (signed_in("admin"), invited("Eve", :director), invited_with_id("Ann"))
  drafting = ann.send(Server.book.start("Yuki", "Ravi"))
  log_yes(dana, proposed(dana, "Zoe", "Sam", "2027-10-09", "Orchard Hall", 12_800), "Zoe", 1)
  mia_and_leo = proposed(ann, "Mia", "Leo", "2027-09-20", "Alder Barn", 24_000)

  ready = proposed(ann, "Priya", "Tom", "2027-07-03", "Quay House", 31_000)
  for name in ["Priya", "Tom"] { log_yes(ann, ready, name, 1) }

  booked = agreed_inquiry(ann)
  dana.send(confirming(dana, booked))

  closed = proposed(ann, "Ines", "Noah", "2027-06-12", "Alder Barn", 9_000)
  close_inquiry(ann, closed)

  _ = dana.send(Server.people.set_disabled(ann_id, true))
  WithoutAnn {
    dana,
    eve,
    bo: invited("Bo"),
    mia_and_leo,
    other_open: [drafting, ready],
    finished: [booked, closed],
  }
}

test "a disabled planner's inquiries are on every director's To ask" with scenarios, test_tabs {
  play(() => {
    WithoutAnn { dana, eve, bo, mia_and_leo, other_open, finished } = without_ann()
    if each(false, true) {
      kill()
      start([])
    }

    expect to_ask_of(dana)
      == ["3", "Mia & Leo", ann_is_disabled, "Zoe & Sam", "Yuki & Ravi", ann_is_disabled]
    expect to_ask_of(eve) == ["2", "Mia & Leo", ann_is_disabled, "Yuki & Ravi", ann_is_disabled]
    expect to_ask_of(bo) == ["0"]
    expect eve.open_tab("/to-confirm").texts(css("hgroup h2")) == ["Priya & Tom"]

    tab = bo.open_tab("/")
    for id in other_open + [mia_and_leo] {
      tab.visit("/inquiries/{id}")
      expect tab.is_visible(ann_is_disabled) and not tab.is_visible("Hand over")
    }

    for id in finished {
      tab.visit("/inquiries/{id}")
      expect tab.is_visible("Planned by Ann") and not tab.is_visible(ann_is_disabled)
    }
  })
}

test "a director hands a disabled planner's inquiry over from To ask, and can't revise it"
    with scenarios, test_tabs {
  play(() => {
    WithoutAnn { dana, eve, bo, mia_and_leo, .. } = without_ann()
    tab = dana.open_tab("/inquiries/{mia_and_leo}")
    expect tab.is_visible(ann_is_disabled)
    expect not tab.is_visible("Revise") and not tab.is_visible("Log a yes from Mia")
    tab.visit("/to-ask")
    expect tab.is_visible("Log a yes from Sam") and not tab.is_visible("Log a yes from Mia")
    expect not tab.is_visible("Write the first proposal")
    expect propose_terms(dana, mia_and_leo, barn()) fails e and e.kind is :forbidden
    expect log_yes(dana, mia_and_leo, "Mia", 1) fails e and e.kind is :forbidden

    tab.click("Hand over Mia & Leo")
    tab.type("New planner", id_of(dana, "Bo"))
    tab.click("Hand it over")
    expect tab.texts(css("hgroup h2")) == ["Zoe & Sam", "Yuki & Ravi"]
    expect tab.count(css("dialog")) == 0
    expect to_ask_of(bo) == ["2", "Mia & Leo"]
    expect to_ask_of(dana) == ["1", "Zoe & Sam", "Yuki & Ravi", ann_is_disabled]
    expect to_ask_of(eve) == ["0", "Yuki & Ravi", ann_is_disabled]
    expect not bo.open_tab("/inquiries/{mia_and_leo}").screen().contains("is disabled")

    // A list that's open follows this.
    _ = eve.send(Server.people.set_disabled(id_of(eve, "Ann"), false))
    expect becomes_true(5s, () => tab.texts(css("hgroup h2")) == ["Zoe & Sam"])
    expect to_ask_of(signed_in("Ann")) == ["0", "Yuki & Ravi"]
    expect to_ask_of(eve) == ["0"] and to_ask_of(bo) == ["2", "Mia & Leo"]
  })
}

test "a director who takes a disabled planner's inquiry over can log a yes"
    with scenarios, test_tabs {
  play(() => {
    dana = without_ann().dana
    tab = dana.open_tab("/to-ask")
    tab.click("Hand over Mia & Leo")
    tab.type("New planner", id_of(dana, "admin"))
    tab.click("Hand it over")
    tab.click("Log a yes from Mia")
    tab.click("Log the yes")
    expect to_ask_of(dana) == ["2", "Mia & Leo", "Zoe & Sam", "Yuki & Ravi", ann_is_disabled]
  })
}
