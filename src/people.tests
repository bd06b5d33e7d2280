import tasks
import test_tabs { css }
import server/scenarios { anonymous, checkpoint, kill, start, wait }
import ./helpers {
  accepts, id_of, invited, invited_with_id, link_for, mailed_code, rename_self, signed_in,
  team_names,
}
import ./main { play }
import ./people
import ./reset
import ./roles { Role }
import ./book

test "a director invites someone as a director, demotes them, and disables them"
    with scenarios, test_tabs {
  play(() => {
    (office, since) = (signed_in("admin").open_tab("/account"), checkpoint())
    office.click("Team")
    office.type("Their name", "ann")
    office.type("Their email", "ann@example.com")
    office.type("Their role", "director")
    office.click("Invite")
    anonymous().send(Server.reset.set_password(mailed_code("ann", since), "a-password"))

    ann = signed_in("ann")
    expect ann.send(Server.people.list()).size == 2
    office.click("Make ann@example.com planner")
    expect ann.send(Server.people.list()) fails e and e.kind is :forbidden
    office.click("Disable ann@example.com")
    expect ann.send(Server.people.list()) fails e and e.kind is :signed_out
  })
}

test "a planner can't invite anyone, give a role or disable an account" with scenarios {
  play(() => {
    (ann, _) = (invited("ann"), invited("bo"))
    inviting = Server.people.invite("cy", "cy@example.com", :planner)
    expect ann.send(inviting) fails e and e.kind is :forbidden
    for person in signed_in("admin").send(Server.people.list()) {
      expect ann.send(Server.people.set_role(person.id, :director)) fails e and e.kind is :forbidden
      expect ann.send(Server.people.set_disabled(person.id, true)) fails e and e.kind is :forbidden
    }
  })
}

test "a director can disable another, even the first, but not themselves" with scenarios {
  play(() => {
    ((ann, ann_id), first) = (invited_with_id("ann", :director), signed_in("admin"))
    _ = ann.send(Server.people.set_disabled(id_of(ann, "admin"), true))
    expect first.send(Server.people.list()) fails e and e.kind is :signed_out
    expect ann.send(Server.people.set_disabled(ann_id, true)) fails e and e.kind is :forbidden
  })
}

test "of two directors who remove each other at once, one is left" with scenarios {
  play(() => {
    ((ann, ann_id), (bo, bo_id)) =
      (invited_with_id("ann", :director), invited_with_id("bo", :director))
    simulate(only: [], () => {
      statuses = tasks.map_index(2, turn => {
        if turn == 0 {
          return ann.post_call(Server.people.set_role(bo_id, :planner)).status()
        }

        bo.post_call(Server.people.set_disabled(ann_id, true)).status()
      })

      still_directs = [ann, bo].map(it => it.post_call(Server.people.list()).status() == 200)
      expect still_directs == statuses.map(status => status == 200)
      expect still_directs.count(it => it) == 1
    })
  })
}

test "a director whom the settings add later gets a name of their own" with scenarios {
  play(() => {
    _ = signed_in("admin")
    kill()
    start(["ADMIN_EMAIL=rescue@example.com"])
    expect signed_in("rescue").send(Server.account.my_name()) == "Director 2"
  })
}

test "a director can tell who signed a line with a name that they've since given up"
    with scenarios, test_tabs {
  play(() => {
    (ann, _, director) = (invited("ann"), invited("bo"), signed_in("admin"))
    rename_self(ann, "Zed")
    id = ann.send(Server.book.start("Mia", "Leo"))
    rename_self(ann, "ann")

    tab = director.open_tab("/inquiries/{id}")
    expect tab.texts(css(".what")) == ["Zed started the inquiry"]
    tab.click("Team")
    expect tab.texts(css(".team small")) == [
      "admin@example.com, director",
      "ann@example.com, planner",
      "Formerly Zed",
      "bo@example.com, planner",
    ]
  })
}

test "disabling a director ends the invitations of theirs that haven't been accepted"
    with scenarios, test_tabs {
  play(() => {
    (dana, eve) = (signed_in("admin"), invited("eve", :director))
    ended = [link_for(eve, "zed", :director), link_for(eve, "yul")]
    expect accepts(link_for(eve, "kit"))
    wyns = link_for(dana, "wyn")

    tab = dana.open_tab("/people")
    tab.click("Disable eve@example.com")
    expect not ended.any(code => accepts(code))
    expect tab.is_visible("2 invitations were ended.")
    expect tab.texts(css(".team small")) == [
      "admin@example.com, director",
      "eve@example.com, director",
      "kit@example.com, planner",
      "wyn@example.com, planner",
    ]

    kill()
    start([])
    expect not ended.any(code => accepts(code))
    dana.open_tab("/people").click("Enable eve@example.com")
    expect not ended.any(code => accepts(code))

    expect signed_in("kit").send(Server.account.my_name()) == "kit"
    expect accepts(wyns)
    expect accepts(link_for(dana, "zed", :director))
    expect signed_in("zed").send(Server.account.my_name()) == "zed"
  })
}

test "making a director a planner ends their invitations for good" with scenarios, test_tabs {
  play(() => {
    (dana, eve) = (signed_in("admin"), invited("eve", :director))
    zeds = link_for(eve, "zed")
    tab = dana.open_tab("/people")
    tab.click("Make eve@example.com planner")
    expect not accepts(zeds)
    expect tab.is_visible("1 invitation was ended.")

    wait(10s)  // The notice goes.
    tab.click("Make eve@example.com director")
    expect not accepts(zeds)
    tab.click("Disable eve@example.com")
    expect not tab.screen().contains("ended")
  })
}

test "an invitation belongs to whoever sent it last" with scenarios {
  play(() => {
    (dana, (eve, eve_id), role) =
      (signed_in("admin"), invited_with_id("eve", :director), each(Role.all))
    zeds = [link_for(eve, "zed", role), link_for(dana, "zed", role)]
    yuls = [link_for(dana, "yul", role), link_for(eve, "yul", role)]
    _ = dana.send(Server.people.set_disabled(eve_id, true))
    expect not yuls.any(code => accepts(code))
    expect team_names(dana) == ["Director", "eve", "zed"]
    expect not accepts(zeds[0]) and accepts(zeds[1])
  })
}

test "an invitation is ended even if it has expired, or its invitee is disabled" with scenarios {
  play(() => {
    (dana, (eve, eve_id)) = (signed_in("admin"), invited_with_id("eve", :director))
    _ = (link_for(eve, "zed", :director), link_for(eve, "yul"))
    expect dana.send(Server.people.set_disabled(id_of(dana, "zed"), true)) == 0
    wait(200h)
    expect dana.send(Server.people.set_role(eve_id, :planner)) == 2
    expect team_names(dana) == ["Director", "eve"]
  })
}
