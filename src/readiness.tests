import test_tabs { css }
import server/scenarios { kill, start, TestClient }
import ../share/terms { Terms }
import ./account { joined }
import ./agreement { barn }
import ./bookings { confirming }
import ./filing { filing_seen }
import ./inquiry { Note }
import ./main { play }
import ./objections { cautions_on }
import ./people { invited }
import ./proposals { propose_terms }
import ./yeses { agreed_inquiry, log_yes }

pub fn book_and_reopen(director: TestClient, id: Str, note: Note = "") {
  director.send(confirming(director, id))
  director.send(Server.filing.unbook(filing_seen(director, id), note))
}

// It has to be on the inquiry's screen, on To confirm and in the dialog for booking it.
fn expect_only_caution(director: TestClient, id: Str, version: Int, caution: Str) {
  for address in ["/inquiries/{id}", "/to-confirm"] {
    tab = director.open_tab(address)
    expect tab.texts(css(".cautions li")) == [Text(caution)]
    tab.click("Confirm version {version}")
    expect tab.has_text(css("dialog"), caution)
    tab.close()
  }
}

test "a director is told who reopened a booking and why, until it's booked again"
    with scenarios, test_tabs {
  play(() => {
    (ann, (dana, _), (dee, _)) =
      (joined("Ann"), invited("Dana", :director), invited("Dee", :director))
    id = agreed_inquiry(ann)
    book_and_reopen(dee, id, note: "Leo rang to call it off.")
    called_off = "Dee reopened this booking: “Leo rang to call it off.”"
    expect_only_caution(dana, id, 1, called_off)
    kill()
    start([])
    expect_only_caution(dana, id, 1, called_off)

    propose_terms(ann, id, Terms { ..barn(), venue: "The Glasshouse" })
    for name in ["Mia", "Leo"] { log_yes(ann, id, name, 2) }
    expect_only_caution(dana, id, 2, called_off)

    dana.send(confirming(dana, id))
    expect cautions_on(dana, id).is_empty()
    dana.send(Server.filing.unbook(filing_seen(dana, id), ""))
    expect_only_caution(dana, id, 2, "Dana reopened this booking.")
  })
}
