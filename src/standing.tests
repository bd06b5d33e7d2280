import ./agreement { Topics, versions_of }
import ./by_hand { Mention, Sheet, Step, written }

// Takes each step both in the app and on paper, and compares what the person has to hear.
fn compare_with_paper(topics: Topics, steps: [Step]) {
  var sheet = Sheet(topics), say = Say { topics }
  for step in steps {
    sheet.follow(step)
    versions = versions_of(sheet.proposed)
    match step {
      :revise(_) => {}
      :agree(lateness) => say = say.agreeing_to(sheet.version_behind(lateness))
      :take_back => say.yes = none
      :set_topics(chosen) => say = say.with_topics(chosen, versions)
    }

    expect points_for(say, versions).map(as_mention) == sheet.to_mention()
    expect say.agrees(versions) == sheet.to_mention().is_empty()
  }
}

fn as_mention(point: Point) -> Mention {
  Point { topic, reason, was, now } = point
  Mention {
    topic,
    why: reason.name,
    was: was.map(it => written(it, topic)),
    now: written(now, topic),
  }
}

test "it matches a planner who crosses out each yes by hand" (topics: Topics, steps: List<Step>) {
  compare_with_paper(topics, steps)
}

// Generated steps seldom give and take one topic on either side of a change to it.
test "it matches her whichever five things happen to the price after a yes" {
  set_time_limit(2m)
  choices: List<Step> = [
    :revise([(:price, :first)]),
    :revise([(:price, :second)]),
    :agree(0),
    :agree(1),
    :take_back,
    :set_topics([:guests]),
    :set_topics([:guests, :price]),
  ]
  topics: Topics = if each(true, false) { [:guests, :price] } else { [:guests] }
  for number in 0..choices.size.pow(5) {
    steps =
      List.filled_by(5, place => copy choices[number / choices.size.pow(place) % choices.size])
    compare_with_paper(topics, [Step.agree(0)] + steps)
  }
}
