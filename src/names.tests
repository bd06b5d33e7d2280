import calls { Edit }
import server/scenarios
import ../share/terms { Terms }
import ./account { joined, rename_self, signed_in }
import ./agreement { barn }
import ./deciders { add_father, Profile }
import ./main { play }
import ./proposals { mia_and_leo, propose_terms }

test "a planner can't pass for the director with a Cyrillic letter, or a blank" with scenarios {
  play(() => {
    (ann, _) = (joined("ann"), signed_in("admin"))
    expect rename_self(ann, each("Dir\u{435}ctor", "Director\u{2800}", "\u{2800}")) fails e
      and e.kind is :invalid
  })
}

test "an inquiry can't have a second Hugo who's spelled backward, or a venue that doesn't show"
    with scenarios {
  play(() => {
    ann = joined("ann")
    id = mia_and_leo(ann)
    add_father(ann, id)
    twin = Profile { name: "\u{202e}oguH\u{202c}", topics: [:price] }
    expect ann.send(Server.deciders.add(id, twin)) fails e and e.field == "name"
    expect propose_terms(ann, id, Terms { ..barn(), venue: "\u{ad}" }) fails e
      and e.field == "venue"
  })
}
