import test_tabs { css }
import server/scenarios
import ./helpers { agreed_inquiry, barn, busy_agency, invited, log_yes, propose_terms }
import ./main { play }

test "the versions show what each changed, and whose latest yes it has" with scenarios, test_tabs {
  play(() => {
    agency = busy_agency()
    tab = agency.bo.open_tab("/inquiries/{agency.mia_and_leo}")
    expect tab.texts(css(".was")) == ["was 120", "was $24,000"]
    expect tab.texts(css(".versions strong")) == ["Version 3", "Version 2", "Version 1"]
    expect tab.texts(css(".versions mark")) == ["140", "$27,500", "The Glasshouse"]
    expect tab.texts(css(".versions td"))[13..17]
      == ["Sat, Sep 18, 2027", "Alder Barn", "120", "$24,000"]
    expect tab.texts(css(".yeses")) == ["Mia", "", "Leo, to ask again Hugo, to ask again"]
  })
}

test "a planner sees whose yes a revision would end, before saving it" with scenarios, test_tabs {
  play(() => {
    ann = invited("ann")
    id = agreed_inquiry(ann)
    propose_terms(ann, id, Terms { ..barn(), venue: "The Glasshouse" })
    log_yes(ann, id, "Mia", 2)
    tab = ann.open_tab("/inquiries/{id}/propose")
    tab.type("Venue", "The Glasshouse ")
    expect tab.texts(css(".effects .badge")) == ["Yes stands", "Still to ask", "Yes stands"]
    tab.type("Date", "2027-09-25")
    expect tab.texts(css(".effects .badge")) == ["Ask again", "Still to ask", "Yes stands"]
    tab.type("Price in dollars", "")
    expect tab.texts(css(".effects .badge")) == ["Ask again", "Still to ask", "Ask again"]
  })
}

test "an address for no inquiry says so" with scenarios, test_tabs {
  play(() => {
    expect invited("ann")
      .open_tab("/inquiries/nothing")
      .is_visible("There's no such inquiry in the book.")
  })
}
