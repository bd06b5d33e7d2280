import calls { Edit }
import server/access_test { Customer }
import server/scenarios { anonymous, TestClient }
import server/two_worlds
import ../share/terms { Terms }
import ./book
import ./details
import ./helpers {
  add_father, barn, close_inquiry, confirming, invited, invited_with_id, log_ask, log_no, log_yes,
  post_phone, propose_terms, reopen_booking, reopen_inquiry, set_topics, signed_in, take_back_no,
  take_back_yes, take_off,
}
import ./history
import ./main { play }
import ./people
import ./contacts
import ./filing

// This fails if a user can see or change what's another's, or use what's only for directors. It
// finds each export by itself. What the whole agency is meant to share is listed here.
test "each route keeps users apart" with scenarios {
  set_time_limit(5m)
  access_test.run(play, set_up_users, [
    :shared("/_calls/account/join"),
    :shared("/_calls/reset/*"),
    :shared("/_calls/book/list"),
    :shared("/_calls/details/get"),  // contacts.tests covers the part of this that's hidden.
    :shared("/_calls/history/*"),
    :untested("/_calls/bookings/confirm"),  // The next test has this.
  ])
}

// A booking and its reopening each work only once, and others can only try such a call if it's the
// set-up's last. So the set-up above ends with a reopening, and this one with a booking.
test "confirming a booking keeps users apart" with scenarios {
  set_time_limit(5m)
  access_test.run(play, set_up_booking, [
    :untested("/* except /_calls/bookings/confirm /_calls/account/my_name"),
  ])
}

fn set_up_booking(name: Str) -> Customer {
  (user, admin) = (invited(name), signed_in("admin"))
  id = proposed_for(user, name)
  for partner in [name, "partner-{name}"] { log_yes(user, id, partner, 1) }
  admin.send(confirming(admin, id))
  Customer { people: [user], staff: [copy admin], staff_only: ["/_calls/bookings/confirm"] }
}

fn proposed_for(planner: TestClient, name: Str) -> Text {
  id = planner.send(Server.book.start(name, "partner-{name}"))
  propose_terms(planner, id, Terms { ..barn(), venue: "venue-{name}" })
  id
}

test "a visitor, or a planner who has left, can't read or write the book" with scenarios {
  play(() => {
    (ann, ann_id) = invited_with_id("ann")
    id = ann.send(Server.book.start("Mia", "Leo"))
    _ = signed_in("admin").send(Server.people.set_disabled(ann_id, true))
    outsider = if each(true, false) { anonymous() } else { ann }
    expect outsider.send(Server.book.list()) fails e and e.kind is :signed_out
    expect outsider.send(Server.contacts.list(true)) fails e and e.kind is :signed_out
    expect outsider.send(Server.details.get(id)) fails e and e.kind is :signed_out
    expect outsider.send(Server.history.list(id)) fails e and e.kind is :signed_out
    expect outsider.send(Server.history.add_note(id, "Hello")) fails e and e.kind is :signed_out
    expect outsider.send(Server.book.start("Zoe", "Sam")) fails e and e.kind is :signed_out
  })
}

// The first test lets a `:shared` route send anything. This one plays a scene twice, changing only
// a secret, and fails if any route then sends an outsider something different. Copy it for each
// thing that your app hides, such as a private title or a bid.
test "only a director can tell what a planner's email address is" with scenarios {
  set_time_limit(5m)
  two_worlds.run(play, worlds => {
    (admin, bo) = (signed_in("admin"), invited("bo"))
    _ = worlds.secretly_either(
      owner: admin,
      outsiders: [bo, anonymous()],
      () => admin.post_call(Server.people.invite("Ann", "ann@example.com", :planner)),
      () => admin.post_call(Server.people.invite("Ann", "amy@example.com", :planner)),
    )

    // The test can't make this call up by itself.
    id = bo.send(Server.book.start("Mia", "Leo"))
    set_topics(bo, id, "Leo", [:date])
  })
}

// This is called for each of two users, on one server. If the test can't make an export work, it
// prints a line to add here, and a release waits for that.
fn set_up_users(name: Str) -> Customer {
  (user, signed_out, admin) = (invited(name), invited("old-{name}"), signed_in("admin"))
  expect signed_out.post("/_calls/sign_out", "").status() == 204
  (leaver, leaver_id) = invited_with_id("left-{name}", :director)
  _ = proposed_for(user, name)  // This stays on To ask, for the test to log things on.
  work_on_inquiry(user, admin, name)
  Customer {
    people: [user],
    staff: [copy admin],  // They may see every user's data.
    staff_only: [
      "/_calls/people/*", "/_calls/bookings/confirm", "/_calls/filing/colleagues",
      "/_calls/filing/hand_over", "/_calls/filing/unbook",
    ],
    refused: [(signed_out, "/_calls/account/my_name")],
    leavers: [(leaver, admin.new_call(Server.people.set_disabled(leaver_id, true)))],
  }
}

// Makes each call that only works with what the caller has seen, and leaves the inquiry open.
fn work_on_inquiry(planner: TestClient, director: TestClient, name: Str) {
  id = planner.send(Server.book.start(name, "partner-{name}"))
  _ = planner.send(Server.filing.retitle(id, Edit.of("{name} & partner-{name}", "wedding-{name}")))
  propose_terms(planner, id, Terms { ..barn(), venue: "venue-{name}" })
  add_father(planner, id)
  expect post_phone(planner, id, name, "phone-{name}").status() == 200
  log_yes(planner, id, "Hugo", 1)
  take_back_yes(planner, id, "Hugo")
  log_ask(planner, id, "Hugo", 1)
  log_no(planner, id, "Hugo", 1, [:price], reason: "reason-{name}")
  take_back_no(planner, id, "Hugo")
  set_topics(planner, id, "Hugo", [:price])
  take_off(planner, id, "Hugo")
  for partner in [name, "partner-{name}"] { log_yes(planner, id, partner, 1) }
  close_inquiry(planner, id)
  reopen_inquiry(planner, id)
  director.send(confirming(director, id))
  reopen_booking(director, id)
}
