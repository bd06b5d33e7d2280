import test_tabs { css }
import server/scenarios { kill, start, TestClient }
import ../share/terms { Terms, Venue }
import ./helpers {
  agreed_inquiry, barn, book_and_reopen, cautions_on, close_inquiry, confirming, invited, log_no,
  log_yes, mia_and_leo, propose_terms, proposed, reopen_booking, reopen_inquiry, set_topics,
  stage_of, take_off,
}
import ./main { play }
import ./details

// It has to be on the inquiry's screen, on To confirm and in the dialog for booking it.
fn expect_only_caution(director: TestClient, id: Str, version: Int, caution: Str) {
  for address in ["/inquiries/{id}", "/to-confirm"] {
    tab = director.open_tab(address)
    expect tab.texts(css(".cautions li")) == [Text(caution)]
    tab.click("Confirm version {version}")
    expect tab.has_text(css("dialog"), caution)
    tab.close()
  }
}

test "the cautions come in one order, and a closed inquiry has none" with scenarios {
  play(() => {
    (ann, dana, dee) = (invited("Ann"), invited("Dana", :director), invited("Dee", :director))
    id = agreed_inquiry(ann)
    other = proposed(ann, "Priya", "Tom", "2027-09-18", "Alder Barn", 31_000)
    for name in ["Priya", "Tom"] { log_yes(ann, other, name, 1) }
    dana.send(confirming(dana, other))
    book_and_reopen(dee, id)
    log_no(ann, id, "Leo", 1, [:date])
    take_off(ann, id, "Leo")
    set_topics(ann, id, "Mia", [:date, :guests, :price])

    all_six: List<Text> = [
      "Dee reopened this booking.",
      "Alder Barn is also booked on that day, for Priya & Tom.",
      "Nobody has a say in the venue.",
      "Leo was taken off this inquiry.",
      "Mia no longer has a say in the venue.",
      "Leo said no to this date in version 1.",
    ]
    expect stage_of(dana, id) is :ready and cautions_on(dana, id) == all_six
    close_inquiry(ann, id)
    expect cautions_on(dana, id).is_empty()
    reopen_inquiry(ann, id)
    expect cautions_on(dana, id) == all_six
    dana.send(confirming(dana, id))
    expect cautions_on(dana, id) == all_six[1..]
  })
}

test "a director is told who reopened a booking and why, until it's booked again"
    with scenarios, test_tabs {
  play(() => {
    (ann, dana, dee) = (invited("Ann"), invited("Dana", :director), invited("Dee", :director))
    id = agreed_inquiry(ann)
    book_and_reopen(dee, id, note: "Leo rang to call it off.")
    called_off = "Dee reopened this booking: “Leo rang to call it off.”"
    expect_only_caution(dana, id, 1, called_off)
    kill()
    start([])
    expect_only_caution(dana, id, 1, called_off)

    propose_terms(ann, id, Terms { ..barn(), venue: "The Glasshouse" })
    for name in ["Mia", "Leo"] { log_yes(ann, id, name, 2) }
    expect_only_caution(dana, id, 2, called_off)

    dana.send(confirming(dana, id))
    expect cautions_on(dana, id).is_empty()
    reopen_booking(dana, id)
    expect_only_caution(dana, id, 2, "Dana reopened this booking.")
  })
}

// What can be typed around a venue's words, without making it another venue.
table Gap           | typed: Str {
  nothing           | ""
  space             | " "
  hard_space        | "\u{a0}"
  hidden            | "\u{200b}"
  dot               | ". "
  straight          | "'"
  curly             | "’"
  backtick          | "`"
  accent            | "´"
  letter_apostrophe | "\u{2bc}"
  hyphen            | "-"
  dash              | " – "
  ampersand         | " & "
  bracket           | "("
  quotes            | "«"
  wide_comma        | "，"
}

// Those with the same `place` differ only as two spellings of one person's name may.
table Word | typed: Str  | place: Int {
  st       | "St"        | 1
  capitals | "ST"        | 1
  cyrillic | "\u{405}t"  | 1
  wide     | "\u{ff33}t" | 1
  saint    | "Saint"     | 2
  accented | "Śt"        | 3
  numbered | "St2"       | 4
}

data Spelling { before: Gap, first: Word, after: Gap, apostrophe: Gap, ending: Gap }

fn Spelling.venue(self) -> Venue {
  typed: Text =
    "{@before.typed}{@first.typed}{@after.typed}Mary{@apostrophe.typed}s Hall{@ending.typed}"
  Venue.of(typed) else never
}

// One couple books the first spelling. Another Mia refuses it, and is then offered the second.
fn compare_venues(one: Spelling, others: [Spelling]) {
  (ann, dana) = (invited("Ann"), invited("Dana", :director))
  (booked, id) = (mia_and_leo(ann), mia_and_leo(ann))
  for it in [booked, id] {
    propose_terms(ann, it, Terms { ..barn(), venue: one.venue() })
  }

  for name in ["Mia", "Leo"] { log_yes(ann, booked, name, 2) }
  dana.send(confirming(dana, booked))
  log_no(ann, id, "Mia", 2, [:venue])

  saved = (ann.send(Server.details.get(booked)).proposals.last() else never).terms.venue
  both: List<Text> = [
    "{saved} is also booked on that day, for Mia & Leo.",
    "Mia said no to this venue in version 2.",
  ]
  for at, other in others {
    propose_terms(ann, id, Terms { ..barn(), venue: other.venue(), guests: 121 + at })
    expect cautions_on(dana, id)
      == if other.first.place == one.first.place { both } else { List<Text>() }
  }
}

type Spellings = List<Spelling> where 1 <= it.size <= 8

test "two venues get both cautions exactly when their words are the same" (
  one: Spelling,
  others: Spellings,
) with scenarios {
  set_time_limit(5m)
  play(() => compare_venues(one, others))
}

test "each kind of space or punctuation makes no difference to either caution" with scenarios {
  usual = Spelling {
    before: :nothing,
    first: :st,
    after: :dot,
    apostrophe: :straight,
    ending: :nothing,
  }

  others = Gap.all.map(apostrophe => Spelling { ..usual, apostrophe })
    + Word.all.map(first => Spelling { ..usual, first })
  play(() => compare_venues(usual, others))
}
