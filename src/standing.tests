import calls { Seen }
import test_tabs { BrowserTab, css }
import server/scenarios { TestClient }
import ./account { joined, signed_in }
import ./agreement { Topics, versions_of }
import ./bookings { confirming }
import ./by_hand { Mention, revised, Sheet, Step, written }
import ./deciders { person_named, set_topics }
import ./main { play }
import ./proposals { propose_terms }
import ./yeses { agreed_inquiry, log_yes }

// Takes each step both in the app and on paper, and compares what the person has to hear.
fn compare_with_paper(topics: Topics, steps: [Step]) {
  var sheet = Sheet(topics), say = Say { topics }
  for step in steps {
    sheet.follow(step)
    versions = versions_of(sheet.proposed)
    match step {
      :revise(_) => {}
      :agree(lateness) => say = say.agreeing_to(sheet.version_behind(lateness))
      :take_back => say.yes = none
      :set_topics(chosen) => say = say.with_topics(chosen, versions)
    }

    expect points_for(say, versions).map(as_mention) == sheet.to_mention()
    expect say.agrees(versions) == sheet.to_mention().is_empty()
  }
}

fn as_mention(point: Point) -> Mention {
  Point { topic, reason, was, now } = point
  Mention {
    topic,
    why: reason.name,
    was: was.map(it => written(it, topic)),
    now: written(now, topic),
  }
}

test "it matches a planner who crosses out each yes by hand" (topics: Topics, steps: List<Step>) {
  compare_with_paper(topics, steps)
}

// Generated steps seldom give and take one topic on either side of a change to it.
test "it matches her whichever five things happen to the price after a yes" {
  set_time_limit(2m)
  choices: List<Step> = [
    :revise([(:price, :first)]),
    :revise([(:price, :second)]),
    :agree(0),
    :agree(1),
    :take_back,
    :set_topics([:guests]),
    :set_topics([:guests, :price]),
  ]
  topics: Topics = if each(true, false) { [:guests, :price] } else { [:guests] }
  for number in 0..choices.size.pow(5) {
    steps =
      List.filled_by(5, place => copy choices[number / choices.size.pow(place) % choices.size])
    compare_with_paper(topics, [Step.agree(0)] + steps)
  }
}

type FewSteps = List<Step> where it.size <= 12

test "the server, the card, the message and the booking all match her" (steps: FewSteps)
    with scenarios, test_tabs {
  set_time_limit(5m)
  play(() => compare_page_with_paper(steps))
}

test "nobody is told that they agreed to a topic that their yes didn't cover"
    with scenarios, test_tabs {
  play(() => compare_page_with_paper([
    :revise([(:venue, :second)]),
    :set_topics([:venue, :price]),
    :revise([(:venue, :first)]),
    :set_topics([:price]),
  ]))
}

// The steps happen to Hugo, who starts with a yes to version 1.
fn compare_page_with_paper(steps: [Step]) {
  (ann, director) = (joined("ann"), signed_in("admin"))
  id = agreed_inquiry(ann)
  var sheet = Sheet([:guests, :price])
  sheet.follow(:agree(0))
  for step in steps {
    if sheet.is_pointless(step) {
      expect send_step(ann, id, sheet, step) fails e and e.kind is :invalid
    } else {
      send_step(ann, id, sheet, step)
      sheet.follow(step)
    }

    hugo = person_named(ann, id, "Hugo")
    expect hugo.points.map(as_mention) == sheet.to_mention()
    expect hugo.shown.yes_version == sheet.yes_version()
    expect person_named(ann, id, "Mia").shown.yes_version == 1
  }

  // This leaves Hugo as the only one who may have a list, or hold up the booking.
  if sheet.proposed.size > 1 {
    for name in ["Mia", "Leo"] { log_yes(ann, id, name, sheet.proposed.size) }
  }

  read_back(ann.open_tab("/inquiries/{id}"), sheet)
  status = director.post_call(confirming(director, id)).status()
  expect status == if sheet.to_mention().is_empty() { 200 } else { 400 }
}

fn send_step(planner: TestClient, id: Str, sheet: Sheet, step: Step) {
  match step {
    :revise(choices) => propose_terms(planner, id, revised(sheet.current(), choices))
    :agree(lateness) => log_yes(planner, id, "Hugo", sheet.version_behind(lateness))
    :take_back =>
      planner.send(Server.yeses.take_back(id, Seen.of(person_named(planner, id, "Hugo").shown), ""))
    :set_topics(topics) => set_topics(planner, id, "Hugo", topics)
  }
}

fn read_back(tab: BrowserTab, sheet: Sheet) {
  var card = List<Text>(), message = ""
  for Mention { topic, why, was: earlier, now } in sheet.to_mention() {
    (was, is_his) = (earlier else "", sheet.topics.has(topic))
    back_as = if is_his { "you agreed" } else { "it was" }
    (on_card, in_message) = match why {
      "no_yes" => (now, now)
      "new_say" => ("{now} newly theirs to decide", now)
      "changed" => ("{was} → {now}", "{now} (it was {was})")
      else => (
        "{now} changed to {was}, and changed back",
        "{now} (it went to {was} for a while, and is back as {back_as})",
      )
    }

    card.push(topic.label)
    card.push(if is_his { on_card } else { "{on_card} while they still had a say in it" })
    message.add("- {topic.label}: {in_message}\n")
  }

  expect tab.texts(css(".points dt, .points dd")) == card
  if card.is_empty() { return }
  tab.click("Copy a message for Hugo")
  expect (tab.copied() else "").contains(
    ":\n\n{message}\nCan we count on your yes to version {sheet.proposed.size}?"
  )
}
