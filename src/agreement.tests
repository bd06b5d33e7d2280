import ./helpers { barn, day, versions_of }

// Returns their reason for each topic, as in "price changed".
fn reasons(say: Say, proposed: [Terms]) -> List<Text> {
  Topic.all.filter_map(topic => {
    say.reason_to_ask(versions_of(proposed), topic).map(reason => "{topic.name} {reason.name}")
  })
}

fn father() -> Say { Say { topics: [:guests, :price] } }

test "someone who hasn't agreed needs to hear all their topics" {
  expect reasons(father(), [barn()]) == ["guests no_yes", "price no_yes"]
  expect not father().agrees([])
}

test "a yes survives changes to other people's topics" {
  moved = Terms { ..barn(), date: day("2027-10-02"), venue: "The Glasshouse" }
  expect father().agreeing_to(1).agrees(versions_of([barn(), moved]))
}

test "one cent ends a yes, and is all that they need to hear" {
  dearer = Terms { ..barn(), venue: "The Glasshouse", price: 24_000.01 }
  expect reasons(father().agreeing_to(1), [barn(), dearer]) == ["price changed"]
}

test "changes add up over the versions that they've missed" {
  larger = Terms { ..barn(), guests: 140 }
  proposed = [barn(), larger, Terms { ..larger, price: 27_000 }]
  expect reasons(father().agreeing_to(1), proposed) == ["guests changed", "price changed"]
  expect reasons(father().agreeing_to(2), proposed) == ["price changed"]
}

test "undoing a change doesn't bring a yes back" {
  proposed = [barn(), Terms { ..barn(), price: 27_000 }, barn()]
  expect reasons(father().agreeing_to(1), proposed) == ["price changed_back"]
}

test "someone who gains a topic is asked about just that" {
  say = father().agreeing_to(1).with_topics([:venue, :guests, :price], versions_of([barn()]))
  expect reasons(say, [barn()]) == ["venue new_say"]
}

test "losing a topic keeps a standing yes, but doesn't revive a lapsed one" {
  proposed = [barn(), Terms { ..barn(), price: 27_000 }]
  in_time = father().agreeing_to(1).with_topics([:guests], versions_of([barn()]))
  too_late = father().agreeing_to(1).with_topics([:guests], versions_of(proposed))
  expect reasons(in_time, proposed).is_empty()
  expect reasons(too_late, proposed) == ["price changed"]
}

test "a topic that comes and goes ends a yes only if it changed in between" {
  proposed = [barn(), Terms { ..barn(), venue: "The Glasshouse" }]
  gained_at = each(1, 2)
  say = father()
    .agreeing_to(1)
    .with_topics([:venue, :guests, :price], versions_of(proposed[..gained_at]))
    .with_topics([:guests, :price], versions_of(proposed))
  expect reasons(say, proposed).join(", ") == if gained_at == 1 { "venue changed" } else { "" }
}

test "a topic that changed without them is asked about only while they have it back" {
  proposed = [barn(), Terms { ..barn(), price: 27_000 }]
  without = father().agreeing_to(1).with_topics([:guests], versions_of([barn()]))
  given_back = without.with_topics([:guests, :price], versions_of(proposed))
  expect reasons(given_back, proposed) == ["price changed"]
  expect reasons(given_back.with_topics([:guests], versions_of(proposed)), proposed).is_empty()
}

test "a yes to a version that doesn't exist counts for nothing" {
  expect not father().agreeing_to(each(-1, 0, 2)).agrees(versions_of([barn()]))
}
