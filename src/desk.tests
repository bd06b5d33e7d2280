import test_tabs { css }
import server/scenarios { becomes_true, wait }
import ./account { joined, signed_in }
import ./book { busy_agency }
import ./main { play }
import ./yeses { log_yes }

test "a planner works through their own people to ask" with scenarios, test_tabs {
  play(() => {
    agency = busy_agency()
    expect agency.bo.open_tab("/to-ask").texts(css(".person h3")) == ["Zoe", "Sam", "Hugo"]

    tab = agency.ann.open_tab("/to-ask")
    expect tab.texts(css("section h2")) == ["Mia & Leo", "Yuki & Ravi"]
    expect tab.texts(css(".person h3")) == ["Leo", "Hugo"] and tab.texts(css("nav .count")) == ["2"]
    expect tab.texts(css(".person:first-child dd"))
      == ["Alder Barn → The Glasshouse", "120 → 140", "$24,000 → $27,500"]

    tab.click("Log a yes from Leo")
    tab.click("Log the yes")
    expect tab.texts(css(".person h3")) == ["Hugo"] and tab.texts(css("nav .count")) == ["1"]
    tab.click("Log a yes from Hugo")
    tab.click("Log the yes")
    expect tab.texts(css("section h2")) == ["Yuki & Ravi"] and tab.count(css("nav .count")) == 0
    expect tab.count(css("dialog")) == 0
  })
}

test "nobody is to be asked about a date that has passed" with scenarios, test_tabs {
  play(() => {
    _ = busy_agency()
    wait(3_012h)  // It's late on July 4, and Zoe and Sam were offered July 3.
    tab = signed_in("bo").open_tab("/to-ask")
    expect tab.is_visible("The date has passed. This needs a new one, or to be closed.")
    expect tab.count(css(".person")) == 0 and tab.count(css("nav .count")) == 0
  })
}

test "a booking joins the director's list as its last yes is logged" with scenarios, test_tabs {
  play(() => {
    agency = busy_agency()
    tab = agency.director.open_tab("/to-confirm")
    expect tab.texts(css("hgroup h2")) == ["Priya & Tom"] and tab.texts(css("nav .count")) == ["1"]

    for name in ["Leo", "Hugo"] { log_yes(agency.ann, agency.mia_and_leo, name, 3) }
    expect becomes_true(15s, () => tab.texts(css("hgroup h2")) == ["Mia & Leo", "Priya & Tom"])
    tab.click("Confirm version 3")
    tab.click("Book it")
    expect tab.is_visible("Mia & Leo is booked.") and tab.texts(css("hgroup h2")) == ["Priya & Tom"]
    expect tab.texts(css(".agreed li")) == ["Priya: Yes to version 1", "Tom: Yes to version 1"]
    expect agency.ann.send(Server.desk.to_confirm()).is_empty()
  })
}

test "an empty desk says so" with scenarios, test_tabs {
  play(() => {
    expect joined("ann")
      .open_tab("/to-ask")
      .is_visible("None of your inquiries is waiting for anyone.")
    expect signed_in("admin")
      .open_tab("/to-confirm")
      .is_visible("No booking is waiting for you to confirm it.")
  })
}
