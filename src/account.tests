// Scenes get their users from `joined` and `signed_in`, and from people.tests.
import tasks
import test_tabs { BrowserTab, open_tab }
import server/scenarios {
  Checkpoint, Reply, TestClient, anonymous, as_user, becomes_true, checkpoint, last_as_reply,
}
import ./main { play }
import ./people { invited }

// `Server.FILE.NAME(…)` makes the call that the page would. A client's `send` sends it and returns
// the result, or fails as it would on the page. `post_call` returns the whole reply.
pub fn joined(name: Str) -> TestClient { invited(name).0 }

// Returns the code that ends the link in the newest mail to them.
pub fn mailed_code(name: Str, since: Checkpoint) -> Text {
  to_them: Text = "MAIL {name.lower_ascii()}@example.com"
  expect becomes_true(20s, () => not since.outgoing_calls(to_them).is_empty())
  line = copy last_as_reply(since.outgoing_calls(to_them)).body.lines()[0]
  Text(line.cut('#').1 else panic("the mail starts with a link"))
}

// The settings in `play` add a director, who is `signed_in("admin")`.
pub fn signed_in(name: Str) -> TestClient {
  signing_in = Server.account.sign_in("{name}@example.com", "a-password")
  as_user(name).with_login(anonymous().post_call(signing_in))
}

pub fn rename_self(user: TestClient, name: UserName) {
  _ = user.send(Server.account.rename(Edit.of(user.send(Server.account.my_name()), name)))
}

pub fn sign_in_by_form(tab: BrowserTab, name: Str, password: Str) {
  tab.type("Email", "{name}@example.com")
  tab.type("Password", password)
  tab.click("Sign in")
}

test "signing in takes the right password, which its owner can change" with scenarios, test_tabs {
  play(() => {
    (_, tab) = (joined("ann"), open_tab("/"))
    sign_in_by_form(tab, "ann", "a-wrong-one")
    expect tab.is_visible("Those details don't match an account.")
    sign_in_by_form(tab, "ann", "a-password")
    tab.visit("/account")
    tab.type("Current password", "a-password")
    tab.type("New password", "another-password")
    tab.click("Change password")
    expect tab.is_visible("Your password has been changed.")
  })
}

test "nobody joins without an invitation" with scenarios {
  play(() => {
    joining = Server.account.join("bo", "bo@example.com", "a-password", each(none, some("")))
    expect anonymous().send(joining) fails e
      and e.kind is :forbidden
      and e.message == "You need an invitation to join."
    expect anonymous().send(Server.account.sign_in("bo@example.com", "a-password")) fails _
  })
}

test "the first director gives their own name" with scenarios, test_tabs {
  play(() => {
    director = signed_in("admin")
    tab = director.open_tab("/account")
    tab.type("Your name", "Dana Whitfield")
    tab.click("Change name")
    expect director.send(Server.account.my_name()) == "Dana Whitfield"
  })
}

const name_is_taken = "A colleague has that name, or used to. Add a surname to tell them apart."

test "a planner can't take the director's name, even once it's been given up"
    with scenarios, test_tabs {
  play(() => {
    (ann, director) = (joined("ann"), signed_in("admin"))
    if each(true, false) { rename_self(director, "Dana") }
    tab = ann.open_tab("/account")
    tab.type("Your name", "Director")
    tab.click("Change name")
    expect tab.is_visible(name_is_taken)
    expect rename_self(ann, " direc\u{200b}tor") fails e and e.message == name_is_taken
    expect ann.send(Server.account.my_name()) == "ann"
    expect rename_self(director, "Director") succeeds
  })
}

test "nobody gets a name that can't be seen, or that's shown backward" with scenarios {
  play(() => {
    (ann, director) = (joined("ann"), signed_in("admin"))
    refusal = "Type the name without hidden characters."
    disguises: List<UserName> = ["\u{3164}", "\u{202e}rotceriD\u{202c}"]
    for name in disguises {
      expect rename_self(ann, name) fails e and e.message == refusal
      expect director.send(Server.people.invite(name, "cy@example.com", :planner)) fails e
        and e.message == refusal
    }
  })
}

test "inviting a colleague who has already joined doesn't rename them" with scenarios {
  play(() => {
    ann = joined("ann")
    inviting = Server.people.invite("Zed", "ann@example.com", :planner)
    expect signed_in("admin").post_call(inviting).status() == 409
    expect ann.send(Server.account.my_name()) == "ann"
  })
}

test "nobody is invited under a colleague's name, but an invitation can be sent again"
    with scenarios {
  play(() => {
    (_, director) = (joined("ann"), signed_in("admin"))
    expect director.send(Server.people.invite("Ann", "other@example.com", :planner)) fails e
      and e.message == name_is_taken
    for _ in 0..2 {
      director.send(Server.people.invite("Cy", "cy@example.com", :planner))
    }

    expect director.send(Server.people.list()).size == 3
  })
}

test "nobody piles up former names without end" with scenarios {
  set_time_limit(2m)
  play(() => {
    ann = joined("ann")
    for number in 1..=100 { rename_self(ann, UserName.of("Ann {number}") else never) }
    expect rename_self(ann, "Annie") fails e
      and e.message == "You've changed your name 100 times, which is the most that anyone can."
  })
}

test "of two planners who take one name at once, exactly one gets it" with scenarios {
  play(() => {
    planners = [joined("ann"), joined("bo")]
    changes: List<Edit<UserName>> = [Edit.of("ann", "Sam"), Edit.of("bo", "Sam")]
    simulate(only: [], () => {
      statuses = tasks.map_index(2, turn => {
        planners[turn].post_call(Server.account.rename(changes[turn])).status()
      })

      expect statuses.sorted() == [200, 400]
    })
  })
}
