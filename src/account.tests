import tasks
import test_tabs { open_tab }
import server/scenarios { anonymous }
import ./helpers { invited, rename_self, sign_in_by_form, signed_in }
import ./main { play }
import ./people

test "signing in takes the right password, which its owner can change" with scenarios, test_tabs {
  play(() => {
    (_, tab) = (invited("ann"), open_tab("/"))
    sign_in_by_form(tab, "ann", "a-wrong-one")
    expect tab.is_visible("Those details don't match an account.")
    sign_in_by_form(tab, "ann", "a-password")
    tab.visit("/account")
    tab.type("Current password", "a-password")
    tab.type("New password", "another-password")
    tab.click("Change password")
    expect tab.is_visible("Your password has been changed.")
  })
}

test "nobody joins without an invitation" with scenarios {
  play(() => {
    joining = Server.account.join("bo", "bo@example.com", "a-password", each(none, some("")))
    expect anonymous().send(joining) fails e
      and e.kind is :forbidden
      and e.message == "You need an invitation to join."
    expect anonymous().send(Server.account.sign_in("bo@example.com", "a-password")) fails _
  })
}

test "the first director gives their own name" with scenarios, test_tabs {
  play(() => {
    director = signed_in("admin")
    tab = director.open_tab("/account")
    tab.type("Your name", "Dana Whitfield")
    tab.click("Change name")
    expect director.send(Server.account.my_name()) == "Dana Whitfield"
  })
}

const name_is_taken = "A colleague has that name, or used to. Add a surname to tell them apart."

test "a planner can't take the director's name, even once it's been given up"
    with scenarios, test_tabs {
  play(() => {
    (ann, director) = (invited("ann"), signed_in("admin"))
    if each(true, false) { rename_self(director, "Dana") }
    tab = ann.open_tab("/account")
    tab.type("Your name", "Director")
    tab.click("Change name")
    expect tab.is_visible(name_is_taken)
    expect rename_self(ann, " direc\u{200b}tor") fails e and e.message == name_is_taken
    expect ann.send(Server.account.my_name()) == "ann"
    expect rename_self(director, "Director") succeeds
  })
}

test "nobody gets a name that can't be seen, or that's shown backward" with scenarios {
  play(() => {
    (ann, director) = (invited("ann"), signed_in("admin"))
    refusal = "Type the name without hidden characters."
    disguises: List<UserName> = ["\u{3164}", "\u{202e}rotceriD\u{202c}"]
    for name in disguises {
      expect rename_self(ann, name) fails e and e.message == refusal
      expect director.send(Server.people.invite(name, "cy@example.com", :planner)) fails e
        and e.message == refusal
    }
  })
}

test "inviting a colleague who has already joined doesn't rename them" with scenarios {
  play(() => {
    ann = invited("ann")
    inviting = Server.people.invite("Zed", "ann@example.com", :planner)
    expect signed_in("admin").post_call(inviting).status() == 409
    expect ann.send(Server.account.my_name()) == "ann"
  })
}

test "nobody is invited under a colleague's name, but an invitation can be sent again"
    with scenarios {
  play(() => {
    (_, director) = (invited("ann"), signed_in("admin"))
    expect director.send(Server.people.invite("Ann", "other@example.com", :planner)) fails e
      and e.message == name_is_taken
    for _ in 0..2 {
      director.send(Server.people.invite("Cy", "cy@example.com", :planner))
    }

    expect director.send(Server.people.list()).size == 3
  })
}

test "nobody piles up former names without end" with scenarios {
  set_time_limit(2m)
  play(() => {
    ann = invited("ann")
    for number in 1..=100 { rename_self(ann, UserName.of("Ann {number}") else never) }
    expect rename_self(ann, "Annie") fails e
      and e.message == "You've changed your name 100 times, which is the most that anyone can."
  })
}

test "of two planners who take one name at once, exactly one gets it" with scenarios {
  play(() => {
    planners = [invited("ann"), invited("bo")]
    changes: List<Edit<UserName>> = [Edit.of("ann", "Sam"), Edit.of("bo", "Sam")]
    simulate(only: [], () => {
      statuses = tasks.map_index(2, turn => {
        planners[turn].post_call(Server.account.rename(changes[turn])).status()
      })

      expect statuses.sorted() == [200, 400]
    })
  })
}
