// Follows README.md's example, and tries the limits that it gives for the search and the history.
import email { Email }
import test_tabs { BrowserTab, css, open_tab }
import server/scenarios
import ./contacts { Contact }
import ./helpers { agreed_inquiry, edit_person, history_of, invited, set_contact, sign_in_by_form }
import ./main { play }

fn log_yeses(tab: BrowserTab, names: [Str]) {
  for name in names {
    expect tab.has_text("Log a yes from {name}", "Log their yes")
    tab.click("Log a yes from {name}")
    tab.click("Log the yes")
  }
}

test "the first director takes a wedding from an inquiry to a booking" with scenarios, test_tabs {
  play(() => {
    tab = open_tab("/")
    sign_in_by_form(tab, "admin", "a-password")

    tab.click("New inquiry")
    tab.type("One partner", "Mia")
    tab.type("The other partner", "Leo")
    tab.click("Start inquiry")

    tab.click("Add a person")
    tab.type("Name", "Hugo")
    tab.click("Guest count")
    tab.click("Price")
    tab.click("Add them")

    tab.click("Write the first proposal")
    tab.type("Date", "2027-09-18")
    tab.type("Venue", "Alder Barn")
    tab.type("Guest count", "120")
    tab.type("Price in dollars", "24000")
    tab.click("Propose version 1")

    log_yeses(tab, ["Mia", "Leo", "Hugo"])
    expect tab.is_visible("Nobody is left to ask about version 1.")

    tab.click("Revise")
    tab.type("Venue", "The Glasshouse")
    tab.click("Propose version 2")
    expect tab.is_visible("Still to ask about version 2: Mia and Leo.")
    expect tab.texts(css(".verdict"))[2] == "Yes to version 1 still stands"

    tab.click(css("nav a", showing: "To ask"))
    expect tab.texts(css(".person h3, .person dd"))
      == ["Mia", "Alder Barn → The Glasshouse", "Leo", "Alder Barn → The Glasshouse"]
    expect tab.has_text("Copy a message for Mia", "Copy message")
    log_yeses(tab, ["Mia", "Leo"])

    tab.click(css("nav a", showing: "To confirm"))
    tab.click("Confirm version 2")
    tab.click("Book it")
    expect tab.is_visible("Mia & Leo is booked.")
  })
}

test "the search misses some ways of writing a phone, an email or a price"
    with scenarios, test_tabs {
  play(() => {
    ann = invited("Ann")
    id = agreed_inquiry(ann)
    set_contact(ann, id, "Mia", Contact { phone: "06 12 34 56 78" })
    set_contact(ann, id, "Hugo", Contact { phone: "415 555 0142" })

    // A browser sends this for leo@münchen.de.
    email = Email.read("leo@xn--mnchen-3ya.de")
    set_contact(ann, id, "Leo", Contact { phone: "0412 987 654", email })
    tab = ann.open_tab("/")
    for (missed, found) in [
      ("+33 6 12 34 56 78", "12 34 56 78"),
      ("+61 412 987 654", "987 654"),
      ("415–555–0142", "+1 415-555-0142"),
      ("leo@münchen.de", "leo@"),
      ("$24,000", "24,000"),
    ] {
      tab.type("Search", missed)
      expect tab.count(css(".couple")) == 0
      tab.type("Search", found)
      expect tab.count(css(".couple")) == 1
    }
  })
}

test "a new relation has no line of its own when it's saved with a new name or topics"
    with scenarios {
  play(() => {
    ann = invited("Ann")
    id = agreed_inquiry(ann)
    (earlier, is_renamed) = (history_of(ann, id), each(true, false))
    edit_person(ann, id, "Hugo", hugo => {
      hugo.relation = "Leo's uncle"
      if is_renamed { hugo.name = "Hugo Diaz" } else { hugo.topics = [:price] }
    })

    added: Text = if is_renamed {
      "Ann renamed Hugo to Hugo Diaz"
    } else {
      "Ann changed Hugo's say to the price"
    }

    expect history_of(ann, id) == [added] + earlier
  })
}
