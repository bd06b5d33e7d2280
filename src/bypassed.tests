import test_tabs { css }
import server/scenarios { TestClient }
import ../share/terms { Terms, Topic }
import ./agreement { Topics }
import ./deciders { Profile }
import ./helpers {
  add_father, agreed_inquiry, barn, cautions_on, edit_person, history_of, invited, log_yes,
  mia_and_leo, propose_terms, rename_person, set_topics, signed_in, stage_of, take_off,
}
import ./inquiry { Name }
import ./main { play }
import ./planner_on_paper { Choice, revised, written }
import ./details
import ./book

test "the director is told when a yes has passed to another name" with scenarios, test_tabs {
  play(() => {
    (ann, director) = (invited("ann"), signed_in("admin"))
    id = agreed_inquiry(ann)
    rename_person(ann, id, "Hugo", "Rosa")
    tab = director.open_tab("/to-confirm")
    expect tab.texts(css(".cautions li")) == ["Hugo was renamed to Rosa."]
    tab.click("Confirm version 1")
    expect tab.has_text(css("dialog"), "Hugo was renamed to Rosa.")
  })
}

test "the director is told when a yes stands only because its person lost a topic"
    with scenarios, test_tabs {
  play(() => {
    (ann, director) = (invited("ann"), signed_in("admin"))
    id = agreed_inquiry(ann)
    set_topics(ann, id, "Hugo", [:guests])
    propose_terms(ann, id, Terms { ..barn(), price: 90_000 })
    for name in ["Mia", "Leo"] { log_yes(ann, id, name, 2) }
    expect director.open_tab("/to-confirm").texts(css(".cautions li"))
      == ["Hugo no longer has a say in the price."]
  })
}

test "setting an inquiry up, mending a name's case or giving a topic back needs no caution"
    with scenarios {
  play(() => {
    ann = invited("ann")
    id = ann.send(Server.book.start("Mai", "leo"))
    add_father(ann, id)
    set_topics(ann, id, "Mai", [:date, :venue])
    rename_person(ann, id, "Mai", "Mia")
    propose_terms(ann, id, barn())
    rename_person(ann, id, "leo", "Leo")
    set_topics(ann, id, "Hugo", [:guests])
    set_topics(ann, id, "Hugo", [:guests, :price])
    expect cautions_on(ann, id).is_empty()
  })
}

type Place = Int where 0 <= it <= 3

type Move =
  | revise(Topic, Choice)
  | add(Topic)
  | rename(Place)
  | toggle(Place, Topic)
  | take_off(Place)
  | agree(Place)

type Moves = List<Move> where it.size <= 10

// What the families know, which goes by names and not by the app's ids. For each name and topic
// that the planner has ever recorded, this has the value that they last said yes to, if any.
type Promises = Map<(Text, Topic), Text?>

test "whoever ever had a say has said yes to what's booked, or the director is told" (moves: Moves)
    with scenarios {
  set_time_limit(5m)
  play(() => {
    (ann, director) = (invited("ann"), signed_in("admin"))
    id = mia_and_leo(ann)
    add_father(ann, id)
    var promises = Promises()
    hear_everyone(ann, id, edit promises)
    for number, step in moves { make_move(ann, id, step, "Guest {number}.", edit promises) }
    hear_everyone(ann, id, edit promises)

    shown = director.send(Server.details.get(id))
    offered = (shown.proposals.last() else never).terms
    for (name, topic), promised in promises {
      is_told = shown.review.cautions.any(it => {
        it.contains(name) and [topic.noun, "renamed", "taken off"].any(word => it.contains(word))
      })

      has_say = shown.people.any(it => it.profile.name == name and it.profile.topics.has(topic))
      expect is_told or (has_say and promised == written(offered, topic))
    }

    // A caution on every booking would soon go unread.
    if moves.all(step => step is :revise(_, _) | :add(_) | :agree(_)) {
      expect shown.review.cautions.is_empty()
    }
  })
}

fn make_move(planner: TestClient, id: Str, step: Move, fresh: Str, edit promises: Promises) {
  shown = planner.send(Server.details.get(id))
  (offered, new_name) = ((shown.proposals.last() else never).terms, Name.of(fresh) else never)
  match step {
    :revise(topic, choice) => {
      next = revised(offered, [(topic, choice)])
      if next != offered { propose_terms(planner, id, next) }
    }
    :add(topic) =>
      planner.send(Server.deciders.add(id, Profile { name: new_name, topics: [topic] }))
    :rename(place) => if shown.people.get(place) is some(person) {
      rename_person(planner, id, person.profile.name, new_name)
    }
    :toggle(place, topic) => if shown.people.get(place) is some(person) {
      toggled = Topic.all.filter(it => person.profile.topics.has(it) != (it == topic))
      if Topics.of(toggled) is some(topics) { set_topics(planner, id, person.profile.name, topics) }
    }
    :take_off(place) => if shown.people.get(place) is some(person) {
      take_off(planner, id, person.profile.name)
    }
    :agree(place) => hear(planner, id, place, edit promises)
  }

  for person in planner.send(Server.details.get(id)).people {
    for topic in person.profile.topics {
      _ = promises.get_or_insert((person.profile.name, topic), none)
    }
  }
}

fn hear_everyone(planner: TestClient, id: Str, edit promises: Promises) {
  for place in 0..planner.send(Server.details.get(id)).people.size {
    hear(planner, id, place, edit promises)
  }
}

// If the app has that person down to be asked, they say yes to the current version.
fn hear(planner: TestClient, id: Str, place: Int, edit promises: Promises) {
  shown = planner.send(Server.details.get(id))
  (some(person), some(current)) = (shown.people.get(place), shown.proposals.last()) else return
  if person.agrees { return }
  log_yes(planner, id, person.profile.name, current.number)
  for topic in person.profile.topics {
    promises[(person.profile.name, topic)] = written(current.terms, topic)
  }
}

test "a new name and a lost topic in one save each get a line and a caution" with scenarios {
  play(() => {
    ann = invited("Ann")
    id = agreed_inquiry(ann)
    earlier = history_of(ann, id)
    edit_person(ann, id, "Hugo", hugo => {
      hugo.name = "Hugo Diaz"
      hugo.topics = [:price]
    })

    added: List<Text> = [
      "Ann changed Hugo Diaz's say to the price",
      "Ann renamed Hugo to Hugo Diaz",
    ]
    expect history_of(ann, id) == added + earlier
    expect stage_of(ann, id) is :ready
    expect cautions_on(ann, id)
      == ["Hugo was renamed to Hugo Diaz.", "Hugo Diaz no longer has a say in the guest count."]
  })
}
