// Every helper that several files of tests use, apart from `play`, which is in main.tests.
//
// `Server.FILE.NAME(…)` makes the call that the page would. A client's `send` sends it and returns
// the result, or fails as it would on the page. `post_call` returns the whole reply.
import calls { Edit, Seen }
import test_tabs { BrowserTab, css }
import time
import server/scenarios {
  anonymous, as_user, becomes_true, Checkpoint, checkpoint, last_as_reply, Reply, TestClient,
}
import ../share/terms { Price, Terms, Venue }
import ./account { UserName }
import ./agreement { Topics, Version }
import ./asks
import ./book
import ./bookings
import ./contacts { Contact }
import ./deciders { Profile, Shown }
import ./desk
import ./details
import ./filing { Filing, Handover }
import ./history
import ./inquiry { Name, Note, Phone }
import ./noes
import ./people
import ./proposals
import ./readiness { Stage }
import ./reset
import ./roles { Role }
import ./standing { Person }
import ./yeses

// Accounts

// The settings in `play` add a director, who is `signed_in("admin")`.
pub fn signed_in(name: Str) -> TestClient {
  signing_in = Server.account.sign_in("{name}@example.com", "a-password")
  as_user(name).with_login(anonymous().post_call(signing_in))
}

// The first director invites them, and they accept and sign in.
pub fn invited(name: Str, role: Role = :planner) -> TestClient { invited_with_id(name, role).0 }

// The same, with their account's id.
pub fn invited_with_id(name: Str, role: Role = :planner) -> (TestClient, Text) {
  admin = signed_in("admin")
  expect accepts(link_for(admin, name, role))
  (signed_in(name), id_of(admin, name))
}

// Invites them, and returns the code in their link.
pub fn link_for(director: TestClient, name: Str, role: Role = :planner) -> Text {
  since = checkpoint()
  director.send(Server.people.invite(name, address_of(name), role))
  mailed_code(name, since)
}

fn address_of(name: Str) -> Text { "{name.lower_ascii()}@example.com" }

// Returns the code that ends the link in the newest mail to them.
pub fn mailed_code(name: Str, since: Checkpoint) -> Text {
  to_them: Text = "MAIL {name.lower_ascii()}@example.com"
  expect becomes_true(20s, () => not since.outgoing_calls(to_them).is_empty())
  line = copy last_as_reply(since.outgoing_calls(to_them)).body.lines()[0]
  Text(line.cut('#').1 else panic("the mail starts with a link"))
}

// Follows an invitation's link, and returns false if it's refused.
pub fn accepts(code: Str) -> Bool {
  reply = anonymous().post_call(Server.reset.set_password(code, "a-password"))
  if reply.status() == 200 { return true }
  expect reply.text_at("code") == "bad-link"
  false
}

pub fn sign_in_by_form(tab: BrowserTab, name: Str, password: Str) {
  tab.type("Email", "{name}@example.com")
  tab.type("Password", password)
  tab.click("Sign in")
}

pub fn rename_self(user: TestClient, name: UserName) {
  _ = user.send(Server.account.rename(Edit.of(user.send(Server.account.my_name()), name)))
}

pub fn id_of(staff: TestClient, name: Str) -> Text {
  everyone = staff.send(Server.people.list())
  copy (everyone.first_where(it => it.email == address_of(name)) else panic("not listed")).id
}

pub fn team_names(director: TestClient) -> List<Text> {
  director.send(Server.people.list()).map(person => person.name)
}

// Terms

pub fn day(text: Str) -> time.Date { time.Date.parse(text) else panic("that's a date") }

// The first proposal in most tests.
pub fn barn() -> Terms {
  Terms { date: day("2027-09-18"), venue: "Alder Barn", guests: 120, price: 24_000 }
}

pub fn dearer() -> Terms { Terms { ..barn(), price: 27_500 } }

pub fn versions_of(proposed: [Terms]) -> List<Version> {
  proposed.map(it => Version { terms: it, note: "", proposed_at: Moment.epoch() })
}

// Reading an inquiry or a desk

pub fn person_named(user: TestClient, id: Str, name: Str) -> Person {
  people = user.send(Server.details.get(id)).people
  copy (people.first_where(person => person.profile.name == name) else panic("not listed"))
}

pub fn seen_of(user: TestClient, id: Str, name: Str) -> Seen<Shown> {
  Seen.of(person_named(user, id, name).shown)
}

pub fn filing_seen(user: TestClient, id: Str) -> Seen<Filing> {
  Seen.of(user.send(Server.details.get(id)).filing)
}

pub fn handover_seen(user: TestClient, id: Str) -> Seen<Handover> {
  Seen.of(user.send(Server.details.get(id)).handover)
}

pub fn stage_of(user: TestClient, id: Str) -> Stage { user.send(Server.details.get(id)).stage }

pub fn cautions_on(user: TestClient, id: Str) -> List<Text> {
  user.send(Server.details.get(id)).review.cautions
}

pub fn newest_lines(user: TestClient, id: Str, count: Size) -> List<Text> {
  user.send(Server.history.list(id))[..count].map(line => line.text)
}

// The history's lines as the screen has them, newest first.
pub fn history_of(user: TestClient, id: Str) -> List<Text> {
  user.send(Server.history.list(id)).map(line => "{line.by} {line.text}")
}

// The number beside their To ask.
pub fn number_of(user: TestClient) -> Int { user.send(Server.desk.counts()).to_ask_now }

// Reads that number from the page, and then the screen's headings, its notices, and what each card
// says about a reply, in their order.
pub fn to_ask_of(user: TestClient) -> List<Text> {
  tab = user.open_tab("/to-ask")
  number = tab.texts(css(`nav [href="/to-ask"] .count`)).first() else "0"
  shown = [number] + tab.texts(css("main h2, main .alert p, .reply"))
  tab.close()
  shown
}

pub const ann_is_disabled: Text =
  "Ann's account is disabled. A director has to hand this inquiry over."

// The marks that the book puts beside an inquiry's stage.
pub fn marks_in_book(user: TestClient) -> List<Text> {
  tab = user.open_tab("/")
  marks = tab.texts(css("tbody .flag"))
  tab.close()
  marks
}

// Changing an inquiry, from a screen that's up to date

pub fn propose_terms(planner: TestClient, id: Str, offered: Terms, note: Note = "") {
  current = planner.send(Server.details.get(id)).proposals.last()?.terms
  _ = planner.send(Server.proposals.propose(id, Edit.of(current, some(offered)), note))
}

// Mia's father pays.
pub fn add_father(planner: TestClient, id: Str) {
  profile = Profile { name: "Hugo", relation: "Mia's father", topics: [:guests, :price] }
  planner.send(Server.deciders.add(id, profile))
}

pub fn edit_person(planner: TestClient, id: Str, name: Str, make_edit: fn(edit Profile)) {
  Person { shown, profile, .. } = person_named(planner, id, name)
  var edited = copy profile
  make_edit(edit edited)
  _ = planner.send(Server.deciders.update(id, shown.id, Edit.of(profile, edited)))
}

pub fn set_topics(planner: TestClient, id: Str, name: Str, topics: Topics) {
  edit_person(planner, id, name, profile => { profile.topics = topics })
}

pub fn rename_person(planner: TestClient, id: Str, name: Str, new_name: Name) {
  edit_person(planner, id, name, profile => { profile.name = new_name })
}

pub fn take_off(planner: TestClient, id: Str, name: Str) {
  planner.send(Server.deciders.remove(id, seen_of(planner, id, name)))
}

// Gives a first phone number to someone who has none.
pub fn post_phone(user: TestClient, id: Str, name: Str, phone: Phone) -> Reply {
  person_id = person_named(user, id, name).shown.id
  user.post_call(Server.contacts.update(id, person_id, Edit.of(Contact {}, Contact { phone })))
}

pub fn set_contact(user: TestClient, id: Str, name: Str, contact: Contact) {
  person = person_named(user, id, name)
  was = person.contact else panic("they may not see it")
  _ = user.send(Server.contacts.update(id, person.shown.id, Edit.of(was, contact)))
}

pub fn log_ask(planner: TestClient, id: Str, name: Str, version: Int, by: Str = "2027-03-08") {
  planner.send(Server.asks.log(id, seen_of(planner, id, name), version, day(by), :phone, ""))
}

pub fn ask_all_three(planner: TestClient, id: Str) {
  for name in ["Mia", "Leo", "Hugo"] { log_ask(planner, id, name, 2) }
}

pub fn log_yes(planner: TestClient, id: Str, name: Str, version: Int) {
  planner.send(Server.yeses.log(id, seen_of(planner, id, name), version, :phone, ""))
}

pub fn take_back_yes(planner: TestClient, id: Str, name: Str) {
  planner.send(Server.yeses.take_back(id, seen_of(planner, id, name), ""))
}

pub fn log_no(
  planner: TestClient,
  id: Str,
  name: Str,
  version: Int,
  topics: Topics,
  reason: Note = "",
) {
  planner.send(Server.noes.log(id, seen_of(planner, id, name), version, topics, :phone, reason))
}

pub fn take_back_no(planner: TestClient, id: Str, name: Str) {
  planner.send(Server.noes.take_back(id, seen_of(planner, id, name), ""))
}

// The call that a director's screen would make, if it were drawn now.
pub fn confirming(director: TestClient, id: Str) -> calls.ExportCall<()> {
  Server.bookings.confirm(Seen.of(director.send(Server.details.get(id)).review))
}

pub fn close_inquiry(user: TestClient, id: Str, note: Note = "") {
  user.send(Server.filing.close(filing_seen(user, id), note))
}

pub fn reopen_inquiry(user: TestClient, id: Str) {
  user.send(Server.filing.reopen(filing_seen(user, id), ""))
}

pub fn reopen_booking(director: TestClient, id: Str, note: Note = "") {
  director.send(Server.filing.unbook(filing_seen(director, id), note))
}

pub fn book_and_reopen(director: TestClient, id: Str, note: Note = "") {
  director.send(confirming(director, id))
  reopen_booking(director, id, note: note)
}

pub fn hand_over_to(director: TestClient, id: Str, planner_id: Str) {
  director.send(Server.filing.hand_over(handover_seen(director, id), planner_id, ""))
}

// Inquiries to start from

pub fn proposed(
  planner: TestClient,
  first: Name,
  second: Name,
  date: Str,
  venue: Venue,
  price: Price,
) -> Text {
  id = planner.send(Server.book.start(first, second))
  propose_terms(planner, id, Terms { date: day(date), venue, guests: 80, price })
  id
}

// Starts an inquiry for Mia and Leo, proposes the barn, and returns its id.
pub fn mia_and_leo(planner: TestClient) -> Text {
  id = planner.send(Server.book.start("Mia", "Leo"))
  propose_terms(planner, id, barn())
  id
}

// Mia, Leo and Hugo have all agreed to version 1. Returns the inquiry's id.
pub fn agreed_inquiry(planner: TestClient) -> Text {
  id = mia_and_leo(planner)
  add_father(planner, id)
  for name in ["Mia", "Leo", "Hugo"] { log_yes(planner, id, name, 1) }
  id
}

// Mia, Leo and Hugo agreed to version 1, and version 2 has raised the price. Returns its id.
pub fn dearer_inquiry(planner: TestClient) -> Text {
  id = agreed_inquiry(planner)
  propose_terms(planner, id, dearer())
  id
}

pub fn agreed_dearer_inquiry(planner: TestClient) -> Text {
  id = dearer_inquiry(planner)
  for name in ["Mia", "Leo", "Hugo"] { log_yes(planner, id, name, 2) }
  id
}

pub fn rosa_refuses_the_venue(planner: TestClient, id: Str) {
  planner.send(Server.deciders.add(id, Profile { name: "Rosa", topics: [:venue] }))
  log_no(planner, id, "Rosa", 2, [:venue])
}

pub fn hugo_refuses_the_venue_and_loses_it(planner: TestClient, id: Str) {
  set_topics(planner, id, "Hugo", [:venue, :guests, :price])
  log_no(planner, id, "Hugo", 2, [:venue])
  set_topics(planner, id, "Hugo", [:guests, :price])
}

pub data Agency { ann: TestClient, bo: TestClient, director: TestClient, mia_and_leo: Text }

// An agency with an inquiry at each stage, but for one whose date has passed.
pub fn busy_agency() -> Agency {
  (ann, bo, director) = (invited("ann"), invited("bo"), signed_in("admin"))

  // Mia has agreed to version 3. Leo and Hugo last agreed to version 1.
  mia_and_leo = agreed_inquiry(ann)
  moved = Terms { ..barn(), venue: "The Glasshouse" }
  propose_terms(ann, mia_and_leo, moved, note: "The barn can't do a late license.")
  propose_terms(
    ann,
    mia_and_leo,
    Terms { ..moved, guests: 140, price: 27_500 },
    note: "The cousins are coming.",
  )
  log_yes(ann, mia_and_leo, "Mia", 3)

  ready = proposed(ann, "Priya", "Tom", "2027-10-09", "Quay House", 31_000)
  for name in ["Priya", "Tom"] { log_yes(ann, ready, name, 1) }

  unasked = proposed(bo, "Zoe", "Sam", "2027-07-03", "Orchard Hall", 12_800)
  add_father(bo, unasked)

  booked = proposed(bo, "Ines", "Marta", "2027-03-06", "Saltmarsh Inn", 18_250.50)
  for name in ["Ines", "Marta"] { log_yes(bo, booked, name, 1) }
  director.send(confirming(director, booked))

  closed = proposed(ann, "Eve", "Noah", "2027-06-12", "Alder Barn", 9_000)
  close_inquiry(ann, closed, note: "They've eloped.")

  _ = ann.send(Server.book.start("Yuki", "Ravi"))
  Agency { ann, bo, director, mia_and_leo }
}
