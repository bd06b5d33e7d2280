import test_tabs { BrowserTab, css }
import time
import server/scenarios { TestClient }
import ./agreement { Topics }
import ./helpers {
  agreed_inquiry, cautions_on, confirming, invited, log_ask, log_no, log_yes, number_of,
  person_named, propose_terms, set_topics, signed_in, take_back_no, take_back_yes, versions_of,
}
import ./inquiry { Decider }
import ./main { play }
import ./planner_on_paper { Choice, day_in, Mention, revised, Sheet, Step, written }
import ./waiting { Ask }

// Takes each step both in the app and on paper, and compares what the person has to hear.
fn compare_with_paper(topics: Topics, steps: [Step]) {
  var sheet = Sheet(topics)
  var hugo = Decider { id: "h", name: "Hugo", relation: "", say: Say { topics } }
  for step in steps {
    sheet.follow(step)
    versions = versions_of(sheet.proposed)
    hugo = after_step(hugo, step, sheet, versions)
    expect points_for(hugo.say, versions).map(as_mention) == sheet.to_mention()
    expect hugo.say.agrees(versions) == sheet.to_mention().is_empty()
    expect noes_of(hugo.say, versions).map(no => (no.version, no.stands)) == sheet.open_noes()
    expect hugo.reply_by(versions) == sheet.reply_in.map(day_in)
  }
}

fn after_step(person: Decider, step: Step, sheet: Sheet, versions: [Version]) -> Decider {
  (version, terms) = (sheet.proposed.size, sheet.current())
  var say = copy person.say
  match step {
    :revise(_) => return person
    :agree(lateness) => say = say.agreeing_to(sheet.version_behind(lateness))
    :take_back_yes => say.yes = none
    :set_topics(chosen) => say = say.with_topics(chosen, versions)
    :refuse(topics) =>
      say = say.refusing(No { id: "", version, terms, topics, reason: "" }, versions)
    :take_back_no => _ = say.open_noes.pop()
    :ask(days) => {
      topics = Topic.all.filter(topic => say.is_on_list(versions, topic))
      return Decider { ..person, ask: Ask { version, topics, reply_by: day_in(days) } }
    }
  }

  person.with_say(say, versions)
}

fn written_day(date: time.Date) -> Text {
  month = "JanFebMarAprMayJunJulAugSepOctNovDec"[3 * date.month - 3..3 * date.month]
  "{month} {date.day}, {date.year}"
}

fn as_mention(point: Point) -> Mention {
  Point { topic, reason, was, now } = point
  Mention {
    topic,
    why: reason.name,
    was: was.map(it => written(it, topic)),
    now: written(now, topic),
  }
}

test "it matches a planner who crosses out each yes by hand" (topics: Topics, steps: List<Step>) {
  compare_with_paper(topics, steps)
}

// Generated steps seldom give and take one topic on either side of a change to it.
test "it matches her whichever five things happen to the price after a yes" {
  set_time_limit(2m)
  choices: List<Step> = [
    :revise([(:price, :first)]),
    :revise([(:price, :second)]),
    :agree(0),
    :agree(1),
    :take_back_yes,
    :set_topics([:guests]),
    :set_topics([:guests, :price]),
  ]
  topics: Topics = if each(true, false) { [:guests, :price] } else { [:guests] }
  compare_every_run(topics, [:agree(0)], choices, 5)
}

test "it matches her whichever four things happen after an ask" {
  set_time_limit(2m)
  choices: List<Step> = [
    :revise([(:price, :first)]),
    :revise([(:price, :second)]),
    :revise([(:venue, :second)]),
    :agree(0),
    :agree(1),
    :take_back_yes,
    :set_topics([:guests]),
    :set_topics([:venue, :guests, :price]),
    :ask(3),
    :refuse([:guests]),
    :refuse([:price]),
    :take_back_no,
  ]
  opening = [each(Step.agree(0), :refuse([:price])), :revise([(:price, :second)]), :ask(7)]
  compare_every_run([:guests, :price], opening, choices, 4)
}

test "it matches her however the wedding moves around an ask's day" {
  choices: List<Step> = [
    :revise([(:date, :first)]),
    :revise([(:date, :second)]),
    :revise([(:date, :third)]),
    :ask(200),  // the day before the first date
    :ask(201),  // the first date
    :ask(306),  // the second
    :set_topics([:price]),
    :set_topics([:date, :price]),
  ]
  compare_every_run([:price], [], choices, 4)
}

fn compare_every_run(topics: Topics, opening: [Step], choices: [Step], length: Size) {
  for number in 0..choices.size.pow(length) {
    steps =
      List.filled_by(length, place => copy choices[number / choices.size.pow(place) % choices.size])
    compare_with_paper(topics, opening + steps)
  }
}

type FewSteps = List<Step> where it.size <= 12

test "the server, the card, the message and the booking all match her" (steps: FewSteps)
    with scenarios, test_tabs {
  set_time_limit(5m)
  play(() => compare_page_with_paper(steps))
}

test "nobody is told that they agreed to a topic that their yes didn't cover"
    with scenarios, test_tabs {
  play(() => compare_page_with_paper([
    :revise([(:venue, :second)]),
    :set_topics([:venue, :price]),
    :revise([(:venue, :first)]),
    :set_topics([:price]),
  ]))
}

test "a message gives the value last refused in each topic, even one that's no longer theirs"
    with scenarios, test_tabs {
  steps: List<Step> = [
    :refuse([:guests, :price]),
    :revise([(:price, :second)]),
    :refuse([:price]),
    :set_topics([:price]),
    :revise([(:guests, :second), (:price, :third)]),
    :ask(9),
    :agree(1),
    :refuse([:price]),
    :take_back_no,
    :agree(2),
  ]
  play(() => compare_page_with_paper(steps[..each(6, 8, 10)]))
}

test "the server and the card match her as the wedding moves around an ask's day"
    with scenarios, test_tabs {
  steps: List<Step> = [
    :revise([(:price, :second)]),
    :ask(201),
    :revise([(:date, :third)]),
    :ask(305),
    :revise([(:date, :second)]),
    :ask(306),
    :revise([(:date, :first)]),
    :revise([(:date, :third)]),
  ]
  play(() => compare_page_with_paper(steps[..each(6, 8)]))
}

test "the server logs the same late yeses as she does, after any change of topics" (
  gained: Topic,
  lost: Topic,
  changed: Topic,
) with scenarios, test_tabs {
  set_time_limit(5m)
  had: List<Topic> = [:guests, :price]
  topics =
    Topics.of(Topic.all.filter(it => it == gained or (had.has(it) and it != lost))) else never
  play(() => compare_page_with_paper([
    :set_topics(topics),
    :revise([(changed, :second)]),
    :agree(1),
    :agree(1),
    :agree(0),
    :agree(1),
  ]))
}

type Choices = List<Choice> where it.size <= 2

test "a card says only what's true of a topic that changed before and after it was lost" (
  lost: Topic,
  before: Choices,
  after: Choices,
) with scenarios, test_tabs {
  set_time_limit(5m)
  kept = Topics.of(Topic.all.filter(it => it != lost)) else never
  opening: List<Step> = [
    :set_topics([:date, :venue, :guests, :price]),
    :agree(0),
    :revise([(lost, :second)]),
  ]
  steps = opening
    + before.map(choice => Step.revise([(lost, choice)]))
    + [Step.set_topics(kept)]
    + after.map(choice => Step.revise([(lost, choice)]))
  play(() => compare_page_with_paper(steps))
}

// The steps happen to Hugo, who starts with a yes to version 1.
fn compare_page_with_paper(steps: [Step]) {
  (ann, director) = (invited("ann"), signed_in("admin"))
  id = agreed_inquiry(ann)
  var sheet = Sheet([:guests, :price])
  sheet.follow(:agree(0))
  for step in steps {
    if sheet.is_pointless(step) {
      expect send_step(ann, id, sheet, step) fails e and e.kind is :invalid
    } else {
      send_step(ann, id, sheet, step)
      sheet.follow(step)
    }

    hugo = person_named(ann, id, "Hugo")
    expect hugo.points.map(as_mention) == sheet.to_mention()
    expect hugo.shown.yes_version == sheet.yes_version()
    expect hugo.noes.map(no => (no.version, no.stands)) == sheet.open_noes()
    expect hugo.asked?.reply_by() == sheet.reply_in.map(day_in)
    expect cautions_on(director, id).filter(it => it.contains("said no")).sorted()
      == sheet.warnings("Hugo")
    expect person_named(ann, id, "Mia").shown.yes_version == 1
  }

  // This leaves Hugo as the only one who may have a list, or hold up the booking.
  if sheet.proposed.size > 1 {
    for name in ["Mia", "Leo"] { log_yes(ann, id, name, sheet.proposed.size) }
  }

  is_to_ask = not sheet.to_mention().is_empty() and sheet.reply_in is none
  expect number_of(ann) == if is_to_ask { 1 } else { 0 }
  read_back(ann.open_tab("/inquiries/{id}"), sheet)
  status = director.post_call(confirming(director, id)).status()
  expect status == if sheet.to_mention().is_empty() { 200 } else { 400 }
}

fn send_step(planner: TestClient, id: Str, sheet: Sheet, step: Step) {
  match step {
    :revise(choices) => propose_terms(planner, id, revised(sheet.current(), choices))
    :agree(lateness) => log_yes(planner, id, "Hugo", sheet.version_behind(lateness))
    :take_back_yes => take_back_yes(planner, id, "Hugo")
    :set_topics(topics) => set_topics(planner, id, "Hugo", topics)
    :ask(days) => log_ask(planner, id, "Hugo", sheet.proposed.size, by: "{day_in(days)}")
    :refuse(topics) => log_no(planner, id, "Hugo", sheet.proposed.size, topics, reason: "Never")
    :take_back_no => take_back_no(planner, id, "Hugo")
  }
}

fn read_back(tab: BrowserTab, sheet: Sheet) {
  var card = List<Text>(), message = ""
  for Mention { topic, why, was: earlier, now } in sheet.to_mention() {
    (was, is_his) = (earlier else "", sheet.topics.has(topic))
    back_as = if is_his { "you agreed" } else { "it was" }
    (on_card, in_message) = match why {
      "no_yes" | "said_no" => (now, now)
      "new_say" => ("{now} newly theirs to decide", now)
      "changed" => ("{was} → {now}", "{now} (it was {was})")
      else => (
        "{now} changed to {was}, and changed back",
        "{now} (it went to {was} for a while, and is back as {back_as})",
      )
    }

    card.push(topic.label)
    aside = if sheet.changed_while_theirs(topic) {
      "No longer theirs to decide, but it changed while it was."
    } else {
      "no longer theirs to decide"
    }

    card.push(if is_his { on_card } else { "{on_card} {aside}" })
    line = sheet.last_refused(topic).map(value => "{now} (you said no to {value})") else in_message
    message.add("- {topic.label}: {line}\n")
  }

  expect tab.texts(css(".points dt, .points dd")) == card
  expect tab.texts(css(".noes li")).map(no => no.contains("Still the same"))
    == sheet.open_noes().map(no => no.1)
  expect tab.texts(css(".reply")).first()
    == sheet.reply_in.map(days => "Waiting for a reply by {written_day(day_in(days))}")
  if card.is_empty() or sheet.open_noes().any(no => no.1) {
    expect not tab.is_visible("Copy a message for Hugo")
    return
  }

  tab.click("Copy a message for Hugo")
  expect (tab.copied() else "").contains(
    ":\n\n{message}\nCan we count on your yes to version {sheet.proposed.size}?"
  )
}
