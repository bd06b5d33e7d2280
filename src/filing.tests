import test_tabs { BrowserTab, css }
import server/scenarios { move_clock, TestClient, wait }
import ../share/terms { Terms }
import ./details
import ./helpers {
  agreed_inquiry, barn, book_and_reopen, close_inquiry, confirming, day, dearer, filing_seen,
  hand_over_to, handover_seen, history_of, invited, invited_with_id, log_yes, mia_and_leo,
  propose_terms, proposed, reopen_inquiry, signed_in, stage_of,
}
import ./main { play }
import ./people

test "a planner renames an inquiry, closes it, and reopens it with its yeses"
    with scenarios, test_tabs {
  play(() => {
    (ann, director) = (invited("ann"), signed_in("admin"))
    id = agreed_inquiry(ann)
    tab = ann.open_tab("/inquiries/{id}")
    tab.click("Manage")
    expect tab.texts(css("[role=menuitem]")) == ["Rename", "Close inquiry"]
    tab.click("Rename")
    tab.type("Title", "The Reyes wedding")
    tab.click("Save")
    expect tab.texts(css("h1")) == ["The Reyes wedding"]

    tab.click("Manage")
    tab.click("Close inquiry")
    tab.click("Close it")
    expect tab.is_visible("This inquiry is closed.") and not tab.is_visible("Revise")
    closed = "This inquiry is closed. Reopen it first."
    expect director.send(confirming(director, id)) fails e and e.message == closed
    expect propose_terms(ann, id, Terms { ..barn(), guests: 10 }) fails e and e.message == closed

    tab.click("Manage")
    tab.click("Reopen inquiry")
    tab.click("Reopen it")
    expect tab.is_visible("Nobody is left to ask about version 1.")
  })
}

test "only a director reopens a booking, which then has to be agreed again"
    with scenarios, test_tabs {
  play(() => {
    (ann, director) = (invited("ann"), signed_in("admin"))
    id = agreed_inquiry(ann)
    director.send(confirming(director, id))
    seen = filing_seen(ann, id)
    expect not ann.open_tab("/inquiries/{id}").is_visible("Manage")
    expect ann.send(Server.filing.unbook(seen, "")) fails e and e.kind is :forbidden
    expect ann.send(Server.filing.reopen(seen, "")) fails e and e.kind is :forbidden
    expect ann.send(Server.filing.close(seen, "")) fails e and e.kind is :forbidden

    tab = director.open_tab("/inquiries/{id}")
    tab.click("Manage")
    tab.click("Reopen booking")
    tab.click("Reopen it")
    expect stage_of(ann, id) is :ready
    propose_terms(ann, id, Terms { ..barn(), guests: 100 })
    expect stage_of(ann, id) is :asking
  })
}

test "a director hands an inquiry over, and its old planner can no longer revise it"
    with scenarios, test_tabs {
  play(() => {
    (ann, (bo, bo_id)) = (invited("ann"), invited_with_id("bo"))
    id = mia_and_leo(ann)
    tab = signed_in("admin").open_tab("/inquiries/{id}")
    tab.click("Manage")
    tab.click("Hand to another planner")
    expect tab.texts(css("option")).sorted() == ["Choose someone", "Director", "bo"]
    tab.type("New planner", bo_id)
    tab.click("Hand it over")
    expect tab.texts(css(".what"))[0] == "Director handed the inquiry to bo"

    smaller = Terms { ..barn(), guests: 90 }
    expect propose_terms(ann, id, smaller) fails e and e.kind is :forbidden
    propose_terms(bo, id, smaller)
  })
}

test "an inquiry isn't handed to someone who can't sign in" with scenarios {
  play(() => {
    (director, id, (_, leaver_id)) =
      (signed_in("admin"), mia_and_leo(invited("ann")), invited_with_id("bo"))
    _ = director.send(Server.people.set_disabled(leaver_id, true))
    director.send(Server.people.invite("Cy", "cy@example.com", :planner))
    invitee_id =
      (director.send(Server.people.list()).first_where(it => it.is_invited) else never).id
    for planner_id in [leaver_id, invitee_id, "nobody"] {
      expect hand_over_to(director, id, planner_id) fails e
        and e.message == "They can't sign in, so they can't take this inquiry."
    }
  })
}

test "a colleague can't rename, close, reopen or take an inquiry" with scenarios, test_tabs {
  play(() => {
    (ann, (bo, bo_id)) = (invited("ann"), invited_with_id("bo"))
    id = mia_and_leo(ann)
    seen = filing_seen(bo, id)
    expect not bo.open_tab("/inquiries/{id}").is_visible("Manage")
    expect bo.send(Server.filing.retitle(id, Edit.of("Mia & Leo", "Mine"))) fails e
      and e.kind is :forbidden
    expect bo.send(Server.filing.close(seen, "")) fails e and e.kind is :forbidden
    expect hand_over_to(bo, id, bo_id) fails e and e.kind is :forbidden
    expect hand_over_to(ann, id, bo_id) fails e and e.kind is :forbidden

    ann.send(Server.filing.close(seen, ""))
    expect reopen_inquiry(bo, id) fails e and e.kind is :forbidden
  })
}

test "an inquiry that has been revised isn't closed from a screen that's behind" with scenarios {
  play(() => {
    (ann, director) = (invited("ann"), signed_in("admin"))
    id = mia_and_leo(ann)
    behind = filing_seen(director, id)
    propose_terms(ann, id, Terms { ..barn(), guests: 90 })
    expect director.send(Server.filing.close(behind, "")) fails e and e.code == "changed_elsewhere"
  })
}

test "a booking isn't confirmed from a screen that missed its reopening" with scenarios, test_tabs {
  play(() => {
    (ann, dana, dee) = (invited("Ann"), invited("Dana", :director), invited("Dee", :director))
    id = agreed_inquiry(ann)
    tab = dana.open_tab(if each(true, false) { "/to-confirm" } else { "/inquiries/{id}" })

    // The second time, even the cautions are as she saw them.
    for _ in 0..2 {
      tab.click("Confirm version 1")
      tab.set_network(:offline)
      book_and_reopen(dee, id)
      tab.set_network(:ok)
      tab.click("Book it")
      expect stage_of(ann, id) is :ready
      expect tab.has_text(css("#notices"), "That wasn't saved")
      tab.reload()
    }

    tab.click("Confirm version 1")
    tab.click("Book it")
    expect stage_of(ann, id) is :booked
  })
}

test "an inquiry isn't closed from a dialog that was opened before its last reopening"
    with scenarios, test_tabs {
  play(() => {
    (ann, dana) = (invited("Ann"), invited("Dana", :director))
    id = agreed_inquiry(ann)
    tab = ann.open_tab("/inquiries/{id}")
    tab.click("Manage")
    tab.click("Close inquiry")
    tab.set_network(each(:offline, :ok))
    close_inquiry(dana, id)
    reopen_inquiry(dana, id)
    tab.set_network(:ok)

    // It makes no difference whether the screen behind the dialog has caught up.
    wait(each(0s, 1m))
    for _ in 0..2 {
      tab.click("Close it")
      expect stage_of(ann, id) is :ready
      expect tab.has_text(css("dialog"), "That wasn't saved")
    }

    tab.click("Cancel")
    tab.click("Manage")
    tab.click("Close inquiry")
    tab.click("Close it")
    expect stage_of(ann, id) is :closed
  })
}

test "a handover goes ahead from a screen that missed a closing and a reopening"
    with scenarios, test_tabs {
  play(() => {
    (ann, dana, (_, bo_id)) = (invited("Ann"), signed_in("admin"), invited_with_id("Bo"))
    id = agreed_inquiry(ann)
    tab = dana.open_tab("/inquiries/{id}")
    tab.click("Manage")
    tab.click("Hand to another planner")
    tab.type("New planner", bo_id)
    tab.set_network(:offline)
    close_inquiry(ann, id)
    reopen_inquiry(ann, id)
    tab.set_network(:ok)
    wait(each(0s, 1m))
    tab.click("Hand it over")
    expect ann.send(Server.details.get(id)).planner == "Bo"
  })
}

test "a screen that missed a booking and its reopening can hand over, and can't close"
    with scenarios {
  play(() => {
    (ann, dana, (dee, dee_id)) =
      (invited("Ann"), invited("Dana", :director), invited_with_id("Dee", :director))
    id = agreed_inquiry(ann)
    closing = Server.filing.close(filing_seen(dana, id), "")
    handing_over = Server.filing.hand_over(handover_seen(dana, id), dee_id, "")
    book_and_reopen(dee, id)
    expect dana.send(closing) fails e
      and e.code == "changed_elsewhere"
      and e.message.contains("has been booked, closed or reopened since you began")
    dana.send(handing_over)
    expect history_of(ann, id)[0] == "Dana handed the inquiry to Dee"
  })
}

test "a handover is refused from a screen that missed a version, or a booking that's in force"
    with scenarios {
  play(() => {
    (ann, dana, (dee, dee_id)) =
      (invited("Ann"), invited("Dana", :director), invited_with_id("Dee", :director))
    id = agreed_inquiry(ann)
    behind = Server.filing.hand_over(handover_seen(dana, id), dee_id, "")
    if each(true, false) { propose_terms(ann, id, dearer()) } else { dee.send(confirming(dee, id)) }
    expect dana.send(behind) fails e
      and e.code == "changed_elsewhere"
      and not e.message.contains("booked, closed or reopened")
  })
}

const usual_words = "Its planner can then revise it, and it has to be confirmed again."

const warning =
  "This wedding's date has passed. Once reopened, it can only be booked again for a new date."

fn booked_for(planner: TestClient, director: TestClient, date: Str) -> Text {
  id = proposed(planner, "Mia", "Leo", date, "Alder Barn", 24_000)
  for name in ["Mia", "Leo"] { log_yes(planner, id, name, 1) }
  director.send(confirming(director, id))
  id
}

fn reopening_dialog(director: TestClient, id: Str) -> BrowserTab {
  tab = director.open_tab("/inquiries/{id}")
  tab.click("Manage")
  tab.click("Reopen booking")
  tab
}

test "a director is warned before reopening a booking whose date has passed"
    with scenarios, test_tabs {
  play(() => {
    (ann, dana) = (invited("ann"), signed_in("admin"))
    id = booked_for(ann, dana, "2027-03-01")
    wait(26h)  // It's 11:00 UTC on March 2.
    early = reopening_dialog(dana, id)
    expect early.texts(css("dialog p")) == [usual_words]
    early.close()

    wait(2h)
    tab = reopening_dialog(dana, id)
    expect tab.texts(css("dialog p")) == [warning]
    tab.click("Reopen it")
    expect stage_of(ann, id) is :date_passed

    propose_terms(ann, id, Terms { ..barn(), date: day("2027-06-12") })
    for name in ["Mia", "Leo"] { log_yes(ann, id, name, 2) }
    dana.send(confirming(dana, id))
    expect stage_of(ann, id) is :booked
    expect reopening_dialog(dana, id).texts(css("dialog p")) == [usual_words]
  })
}

type Hours = Int where 0 <= it <= 96

test "the dialog warns exactly when a reopened booking couldn't be confirmed again" (hours: Hours)
    with scenarios, test_tabs {
  set_time_limit(5m)
  play(() => {
    (ann, dana) = (invited("ann"), signed_in("admin"))
    id = booked_for(ann, dana, each("2027-03-01", "2027-03-03"))

    // It has to be right even if it was opened before the date passed.
    tab = reopening_dialog(dana, id)
    move_clock(1h * hours)
    wait(5s)
    said = tab.texts(css("dialog p"))
    tab.click("Reopen it")
    can_be_confirmed = dana.post_call(confirming(dana, id)).status() == 200
    expect said == [if can_be_confirmed { usual_words } else { warning }]
  })
}
