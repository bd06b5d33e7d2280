import tasks
import test_tabs { css, open_tab }
import server/scenarios { TestClient, anonymous, checkpoint, kill, start }
import ./account { mailed_code, rename_self, signed_in }
import ./main { play }
import ./people
import ./reset
import ./roles { Role }
import ./book

// Returns someone whom the first director has invited, and their account's id.
pub fn invited(name: Str, role: Role = :planner) -> (TestClient, Text) {
  (admin, since) = (signed_in("admin"), checkpoint())
  admin.send(Server.people.invite(name, "{name}@example.com", role))
  anonymous().send(Server.reset.set_password(mailed_code(name, since), "a-password"))
  (signed_in(name), id_of(admin, name))
}

fn id_of(staff: TestClient, name: Str) -> Text {
  everyone = staff.send(Server.people.list())
  copy (everyone.first_where(it => it.email == "{name}@example.com") else panic("not listed")).id
}

test "a director invites someone as a director, demotes them, and disables them"
    with scenarios, test_tabs {
  play(() => {
    (office, since) = (signed_in("admin").open_tab("/account"), checkpoint())
    office.click("Team")
    office.type("Their name", "ann")
    office.type("Their email", "ann@example.com")
    office.type("Their role", "director")
    office.click("Invite")
    anonymous().send(Server.reset.set_password(mailed_code("ann", since), "a-password"))

    ann = signed_in("ann")
    expect ann.send(Server.people.list()).size == 2
    office.click("Make ann@example.com planner")
    expect ann.send(Server.people.list()) fails e and e.kind is :forbidden
    office.click("Disable ann@example.com")
    expect ann.send(Server.people.list()) fails e and e.kind is :signed_out
  })
}

test "a planner can't invite anyone, give a role or disable an account" with scenarios {
  play(() => {
    ((ann, _), _) = (invited("ann"), invited("bo"))
    inviting = Server.people.invite("cy", "cy@example.com", :planner)
    expect ann.send(inviting) fails e and e.kind is :forbidden
    for person in signed_in("admin").send(Server.people.list()) {
      expect ann.send(Server.people.set_role(person.id, :director)) fails e and e.kind is :forbidden
      expect ann.send(Server.people.set_disabled(person.id, true)) fails e and e.kind is :forbidden
    }
  })
}

test "a director can disable another, even the first, but not themselves" with scenarios {
  play(() => {
    ((ann, ann_id), first) = (invited("ann", :director), signed_in("admin"))
    ann.send(Server.people.set_disabled(id_of(ann, "admin"), true))
    expect first.send(Server.people.list()) fails e and e.kind is :signed_out
    expect ann.send(Server.people.set_disabled(ann_id, true)) fails e and e.kind is :forbidden
  })
}

test "of two directors who remove each other at once, one is left" with scenarios {
  play(() => {
    ((ann, ann_id), (bo, bo_id)) = (invited("ann", :director), invited("bo", :director))
    simulate(only: [], () => {
      statuses = tasks.map_index(2, turn => {
        if turn == 0 {
          return ann.post_call(Server.people.set_role(bo_id, :planner)).status()
        }

        bo.post_call(Server.people.set_disabled(ann_id, true)).status()
      })

      still_directs = [ann, bo].map(it => it.post_call(Server.people.list()).status() == 200)
      expect still_directs == statuses.map(status => status == 200)
      expect still_directs.count(it => it) == 1
    })
  })
}

test "a director whom the settings add later gets a name of their own" with scenarios {
  play(() => {
    _ = signed_in("admin")
    kill()
    start(["ADMIN_EMAIL=rescue@example.com"])
    expect signed_in("rescue").send(Server.account.my_name()) == "Director 2"
  })
}

test "a director can tell who signed a line with a name that they've since given up"
    with scenarios, test_tabs {
  play(() => {
    ((ann, _), _, director) = (invited("ann"), invited("bo"), signed_in("admin"))
    rename_self(ann, "Zed")
    id = ann.send(Server.book.start("Mia", "Leo"))
    rename_self(ann, "ann")

    tab = director.open_tab("/inquiries/{id}")
    expect tab.texts(css(".what")) == ["Zed started the inquiry"]
    tab.click("Team")
    expect tab.texts(css(".team small")) == [
      "admin@example.com, director",
      "ann@example.com, planner",
      "Formerly Zed",
      "bo@example.com, planner",
    ]
  })
}
