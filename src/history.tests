import test_tabs { css }
import server/scenarios { becomes_true }
import ./helpers { hand_over_to, invited, invited_with_id, rename_self, signed_in }
import ./main { play }
import ./book
import ./people

test "a colleague who takes a call leaves a note, which the planner sees at once"
    with scenarios, test_tabs {
  play(() => {
    (ann, bo) = (invited("ann"), invited("bo"))
    id = ann.send(Server.book.start("Mia", "Leo"))
    other = bo.send(Server.book.start("Zoe", "Sam"))
    (anns, bos) = (ann.open_tab("/inquiries/{id}"), bo.open_tab("/inquiries/{id}"))
    bos.click("Add note")
    expect bos.is_visible("Write a note first.")

    bos.type("New note", "Leo rang about parking.")
    bos.click("Add note")
    expect becomes_true(15s, () => anns.is_visible("Leo rang about parking."))
    expect anns.texts(css(".what")) == ["bo left a note", "ann started the inquiry"]
    expect bos.value("New note") == ""
    expect bo.send(Server.history.list(other)).size == 1
  })
}

test "a colleague can't bury an inquiry in notes, or use up its planner's room" with scenarios {
  set_time_limit(5m)
  play(() => {
    (ann, bo) = (invited("ann"), invited("bo"))
    (id, other) =
      (ann.send(Server.book.start("Mia", "Leo")), bo.send(Server.book.start("Zoe", "Sam")))
    for _ in 0..1_000 { bo.send(Server.history.add_note(id, "Leo rang.")) }
    expect bo.send(Server.history.add_note(id, "Leo rang.")) fails e
      and e.message
        == "You've added 1,000 lines to this inquiry's history, which is the most that one person can."

    bo.send(Server.history.add_note(other, "Zoe rang."))
    ann.send(Server.history.add_note(id, "I've rung him back."))
    expect ann.send(Server.history.list(id)).size == 1_002
  })
}

test "an inquiry that doesn't exist has no history, and takes no note" with scenarios {
  play(() => {
    ann = invited("ann")
    expect ann.send(Server.history.list("nothing")) fails e and e.kind is :not_found
    expect ann.send(Server.history.add_note("nothing", "Hello")) fails e and e.kind is :not_found
  })
}

test "past lines keep the names and roles that people had at the time" with scenarios, test_tabs {
  play(() => {
    ((ann, ann_id), (bo, bo_id), director) =
      (invited_with_id("ann"), invited_with_id("bo"), signed_in("admin"))
    id = ann.send(Server.book.start("Mia", "Leo"))
    hand_over_to(director, id, bo_id)

    rename_self(ann, "Ann Reyes")
    rename_self(bo, "Bo Lind")
    rename_self(director, "Dana")
    _ = director.send(Server.people.set_role(ann_id, :director))
    signed_in("ann").send(Server.history.add_note(id, "I've been promoted."))

    tab = bo.open_tab("/inquiries/{id}")
    lines: List<Text> = [
      "Ann Reyes left a note",
      "Director handed the inquiry to bo",
      "ann started the inquiry",
    ]
    expect tab.texts(css(".what")) == lines
    expect [1, 2, 3].map(row => tab.count(css(".history li:nth-child({row}) .role"))) == [1, 1, 0]
  })
}

test "a line from the first release isn't changed by a later change of name" {
  var db = State {}
  db.names.put("a", "Ann")
  if each(true, false) {
    db.names.put("a", "The Boss")
    db.former_names.put("a", ["Ann", "Annie"])
  }

  entry = Entry {
    at: Moment.epoch(),
    by_id: "a",
    signature: none,
    event: :handed_over("a"),
    note: "",
  }

  line = line_for(db, "1", entry)
  expect "{line.by} {line.text}" == "Ann handed the inquiry to Ann"
}
