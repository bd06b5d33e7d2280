import calls { Edit }
import server/scenarios
import ../share/terms { Terms, Venue }
import ./deciders { Profile }
import ./book
import ./helpers {
  add_father, barn, invited, mia_and_leo, person_named, propose_terms, rename_self, signed_in,
}
import ./inquiry { Name, Title }
import ./people
import ./main { play }
import ./filing
import ./details
import ./account

test "a planner can't pass for the director with a Cyrillic letter, or a blank" with scenarios {
  play(() => {
    (ann, _) = (invited("ann"), signed_in("admin"))
    expect rename_self(ann, each("Dir\u{435}ctor", "Director\u{2800}", "\u{2800}")) fails e
      and e.kind is :invalid
  })
}

test "an inquiry can't have a second Hugo who's spelled backward, or a venue that doesn't show"
    with scenarios {
  play(() => {
    ann = invited("ann")
    id = mia_and_leo(ann)
    add_father(ann, id)
    twin = Profile { name: "\u{202e}oguH\u{202c}", topics: [:price] }
    expect ann.send(Server.deciders.add(id, twin)) fails e and e.field == "name"
    expect propose_terms(ann, id, Terms { ..barn(), venue: "\u{ad}" }) fails e
      and e.field == "venue"
  })
}

// Each reads as "Hugo", or as nothing at all.
const disguises: List<Name> = [
  "Hug\u{43e}", "\u{41d}ugo", "\u{397}ug\u{3bf}", "Hugo\u{2800}", "Hu\u{1}go", "Hu\u{ad}go",
  "\u{ff28}ugo", "\u{202e}oguH\u{202c}", "\u{2067}\u{202e}oguH", "\u{ad}", "\u{2800}", "\u{7f}",
]

test "wherever someone is named, they can't pass for Hugo or for nobody" with scenarios {
  play(() => {
    (ann, director, _) = (invited("ann"), signed_in("admin"), invited("hugo"))
    id = mia_and_leo(ann)
    add_father(ann, id)
    leo = person_named(ann, id, "Leo")
    for name in disguises {
      renamed = Edit.of(leo.profile, Profile { ..leo.profile, name })
      statuses = [
        ann.post_call(Server.book.start("Hugo", name)).status(),
        ann.post_call(Server.book.start(name, "Hugo")).status(),
        ann.post_call(Server.deciders.add(id, Profile { name, topics: [:price] })).status(),
        ann.post_call(Server.deciders.update(id, leo.shown.id, renamed)).status(),
        ann.post_call(Server.account.rename(Edit.of("ann", name))).status(),
        director.post_call(Server.people.invite(name, "cy@example.com", :planner)).status(),
      ]
      expect (name, statuses) == (name, [400; 6])
    }
  })
}

test "a title or a venue has to show, and in the order that it was typed" with scenarios {
  play(() => {
    ann = invited("ann")
    id = mia_and_leo(ann)
    hidden = each("\u{ad}", "\u{2800}", "Mill\u{202e}")
    title = Edit.of("Mia & Leo", Title.of(hidden) else never)
    expect ann.send(Server.filing.retitle(id, title)) fails e and e.kind is :invalid
    expect propose_terms(ann, id, Terms { ..barn(), venue: Venue.of(hidden) else never }) fails e
      and e.field == "venue"
  })
}

test "names in any alphabet are taken as they're typed" with scenarios {
  play(() => {
    ann = invited("ann")
    id = mia_and_leo(ann)
    typed: List<Name> = [
      "Anna",
      "Анна",
      "Мия",
      "Лео",
      "Νίκος",
      "דנה",
      "علی\u{200c}رضا",
      "美咲",
      "Zoë",
      "Zoe",
    ]
    for name in typed {
      ann.send(Server.deciders.add(id, Profile { name, topics: [:date] }))
    }

    expect ann.send(Server.details.get(id)).people[2..].map(it => it.profile.name) == typed
  })
}
