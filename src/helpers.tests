// Every helper that several files of tests use, apart from `play`, which is in main.tests.
//
// `Server.FILE.NAME(…)` makes the call that the page would. A client's `send` sends it and returns
// the result, or fails as it would on the page. `post_call` returns the whole reply.
import calls { Edit }
import test_tabs { BrowserTab }
import server/scenarios {
  anonymous, as_user, becomes_true, Checkpoint, checkpoint, last_as_reply, TestClient,
}
import ./account { UserName }
import ./people
import ./reset
import ./roles { Role }

// Accounts

// The settings in `play` add a director, who is `signed_in("admin")`.
pub fn signed_in(name: Str) -> TestClient {
  signing_in = Server.account.sign_in("{name}@example.com", "a-password")
  as_user(name).with_login(anonymous().post_call(signing_in))
}

// The first director invites them, and they accept and sign in.
pub fn invited(name: Str, role: Role = :planner) -> TestClient { invited_with_id(name, role).0 }

// The same, with their account's id.
pub fn invited_with_id(name: Str, role: Role = :planner) -> (TestClient, Text) {
  admin = signed_in("admin")
  expect accepts(link_for(admin, name, role))
  (signed_in(name), id_of(admin, name))
}

// Invites them, and returns the code in their link.
pub fn link_for(director: TestClient, name: Str, role: Role = :planner) -> Text {
  since = checkpoint()
  director.send(Server.people.invite(name, address_of(name), role))
  mailed_code(name, since)
}

fn address_of(name: Str) -> Text { "{name.lower_ascii()}@example.com" }

// Returns the code that ends the link in the newest mail to them.
pub fn mailed_code(name: Str, since: Checkpoint) -> Text {
  to_them: Text = "MAIL {name.lower_ascii()}@example.com"
  expect becomes_true(20s, () => not since.outgoing_calls(to_them).is_empty())
  line = copy last_as_reply(since.outgoing_calls(to_them)).body.lines()[0]
  Text(line.cut('#').1 else panic("the mail starts with a link"))
}

// Follows an invitation's link, and returns false if it's refused.
pub fn accepts(code: Str) -> Bool {
  reply = anonymous().post_call(Server.reset.set_password(code, "a-password"))
  if reply.status() == 200 { return true }
  expect reply.text_at("code") == "bad-link"
  false
}

pub fn sign_in_by_form(tab: BrowserTab, name: Str, password: Str) {
  tab.type("Email", "{name}@example.com")
  tab.type("Password", password)
  tab.click("Sign in")
}

pub fn rename_self(user: TestClient, name: UserName) {
  _ = user.send(Server.account.rename(Edit.of(user.send(Server.account.my_name()), name)))
}

pub fn id_of(staff: TestClient, name: Str) -> Text {
  everyone = staff.send(Server.people.list())
  copy (everyone.first_where(it => it.email == address_of(name)) else panic("not listed")).id
}

pub fn team_names(director: TestClient) -> List<Text> {
  director.send(Server.people.list()).map(person => person.name)
}
