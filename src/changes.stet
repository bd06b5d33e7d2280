// How an inquiry may change. `State.rules` holds every change to these, whatever made it. They
// don't share access.stet's table, so that one slip can't get past both.
import ../share/terms { Topic }
import ./agreement { Say }
import ./events { Channel, Event }
import ./inquiry { Decider, has_passed, Inquiry, Objector }
import ./names

pub fn starts_fairly(started: Inquiry, user_id: Str) -> Bool {
  started.planner_id == user_id
    and started.status is :open
    and started.deciders.all(
      person => person.say.yes is none and has_no_noes(person) and person.ask is none
    )
    and started.objectors_taken_off.is_empty()
}

pub fn is_revised(was: Inquiry, now: Inquiry) -> Bool {
  was.title != now.title
    or was.versions != now.versions
    or was.deciders != now.deciders
    or was.objectors_taken_off != now.objectors_taken_off
}

pub fn keeps_versions(was: Inquiry, now: Inquiry) -> Bool {
  was.versions.size <= now.versions.size and now.versions[..was.versions.size] == was.versions[..]
}

// Only the versions then decide whose yes survives.
pub fn leaves_yeses_alone(was: Inquiry, now: Inquiry) -> Bool {
  was.versions.size == now.versions.size or was.deciders == now.deciders
}

// Whether everyone has the yes that they had, unless this change's history says otherwise of them.
pub fn accounts_for_yeses(was: Inquiry, now: Inquiry, is_logged: fn(Event) -> Bool) -> Bool {
  now.deciders.all(person => match person.say.yes {
    some(yes) => was.deciders.any(earlier => earlier.id == person.id and earlier.say.yes == yes)
      or (yes.topics == person.say.topics
        and Channel.all.any(channel => is_logged(:agreed(person.name, yes.version, channel))))
    none => not is_on(person, was) or was.deciders.any(earlier => {
      if earlier.id != person.id { return false }
      yes = earlier.say.yes else return true
      is_logged(:took_back(person.name, yes.version))
    })
  })
}

// Whether everyone has the noes that they had, unless this change's history says otherwise of them.
pub fn accounts_for_noes(was: Inquiry, now: Inquiry, is_logged: fn(Event) -> Bool) -> Bool {
  now.deciders.all(person => {
    (has_no_noes(person) and not is_on(person, was)) or was.deciders.any(earlier => {
      earlier.id == person.id
        and (earlier.say == person.say or noes_follow(earlier.say, person, now, is_logged))
    })
  })
}

// Whether the noes of everyone who has been taken off stay with the inquiry.
pub fn keeps_objectors(was: Inquiry, now: Inquiry) -> Bool {
  kept = was.objectors_taken_off.size
  kept <= now.objectors_taken_off.size
    and now.objectors_taken_off[..kept] == was.objectors_taken_off[..]
    and was.deciders.all(earlier => {
      if has_no_noes(earlier) or is_on(earlier, now) { return true }
      noes = earlier.say.answered_noes + earlier.say.open_noes
      now.objectors_taken_off.last() == Objector { name: earlier.name, noes }
    })
}

fn has_no_noes(person: Decider) -> Bool {
  person.say.open_noes.is_empty() and person.say.answered_noes.is_empty()
}

fn noes_follow(was: Say, person: Decider, saved: Inquiry, is_logged: fn(Event) -> Bool) -> Bool {
  now = person.say

  // A new yes answers them all, and is to no version before one of them.
  if now.yes is some(yes) and (now.yes != was.yes or now.answered_noes != was.answered_noes) {
    return now.open_noes.is_empty()
      and now.answered_noes == was.answered_noes + was.open_noes
      and now.answered_noes.all(no => no.version <= yes.version)
      and Channel.all.any(channel => is_logged(:agreed(person.name, yes.version, channel)))
  }

  if now.answered_noes != was.answered_noes { return false }
  if now.open_noes == was.open_noes { return true }
  if now.open_noes.size < was.open_noes.size {
    return was.open_noes.last() is some(no)
      and now.open_noes[..] == was.open_noes[..was.open_noes.size - 1]
      and is_logged(:took_back_no(person.name, no.version, no.topics))
  }

  now.open_noes.last() is some(no)
    and now.open_noes == was.open_noes + [no]
    and no.version == saved.versions.size
    and no.terms == saved.current_terms()
    and Channel.all.any(
      channel => is_logged(:said_no(person.name, no.version, copy no.topics, channel))
    )
}

// Whether each ask is in this change's history, or else is an old one that the change hasn't ended.
pub fn accounts_for_asks(was: Inquiry, now: Inquiry, is_logged: fn(Event) -> Bool) -> Bool {
  now.deciders.all(person => {
    ask = person.ask else return true
    is_old = was.deciders.any(earlier => {
      earlier.id == person.id
        and earlier.ask == ask
        and (earlier.say == person.say or ask.outlasts(earlier.say, person.say, now.versions))
    })

    is_old
      or (ask.version == now.versions.size
        and Channel.all.any(
          channel => is_logged(:asked(person.name, ask.version, ask.reply_by, channel))
        ))
  })
}

fn is_on(person: Decider, saved: Inquiry) -> Bool {
  saved.deciders.any(other => other.id == person.id)
}

// A yes goes with its person's name, so a quiet change of name would pass it to someone else, and a
// quiet change of topics could make it stand. And it's from the history that a director hears who
// was taken off.
pub fn accounts_for_people(was: Inquiry, now: Inquiry, is_logged: fn(Event) -> Bool) -> Bool {
  was.deciders.all(earlier => {
    if not is_on(earlier, now) { return is_logged(:removed(earlier.name)) }
    now.deciders.any(person => {
      topics = person.say.topics
      person.id == earlier.id
        and (person.name == earlier.name or is_logged(:corrected(earlier.name, person.name)))
        and (topics == earlier.say.topics or is_logged(:say_changed(person.name, topics)))
    })
  })
}

// Otherwise an edit could end a yes, or bring one back, without touching the yes itself.
pub fn keeps_past_topics(was: Inquiry, now: Inquiry) -> Bool {
  now.deciders.all(person => {
    not is_on(person, was) or was.deciders.any(earlier => {
      earlier.id == person.id and has_same_past(earlier, person, was.versions.size)
    })
  })
}

fn has_same_past(earlier: Decider, person: Decider, version_count: Size) -> Bool {
  claim result == every index in 0..version_count {
    every topic: Topic {
      person.say.had_say(index, topic) == earlier.say.had_say(index, topic)
    }
  }

  for index in 0..version_count {
    if Topic.all.any(it => person.say.had_say(index, it) != earlier.say.had_say(index, it)) {
      return false
    }
  }

  true
}

// Each `survives_revision` needs this. A yes to the next version would be a blank check.
pub fn names_no_future_version(saved: Inquiry) -> Bool {
  saved.deciders.all(person => {
    (person.say.yes?.version else 0) <= saved.versions.size
      and (person.ask?.version else 0) <= saved.versions.size
      and person.say.past_topics.size <= saved.versions.size
  })
}

// A yes is found by its person's id, and the history names them, so each has to mean one person.
pub fn tells_people_apart(saved: Inquiry) -> Bool {
  ids = Set.of(saved.deciders.map(person => person.id))
  keys = Set.of(saved.deciders.map(person => names.key_of(person.name)))
  ids.size == saved.deciders.size and keys.size == saved.deciders.size
}

// Earlier releases didn't check this, so a name that's already saved is let be.
pub fn adds_only_legible_names(was: Inquiry?, now: Inquiry) -> Bool {
  names_in(now).all(name => {
    names.reads_as_typed(name) or (was is some(earlier) and names_in(earlier).has(name))
  })
}

fn names_in(saved: Inquiry) -> List<Text> {
  var found = saved.deciders.map(person => Text(person.name))
  found.push(saved.title)
  if saved.current_terms() is some(offered) { found.push(offered.venue) }
  found
}

// Whether it's newly proposed or confirmed for a day that's over. `was` is none for a new inquiry.
pub fn takes_a_past_date(was: Inquiry?, now: Inquiry, at: Moment) -> Bool {
  for index in (was?.versions.size else 0)..now.versions.size {
    if has_passed(now.versions[index].terms.date, at) { return true }
  }

  is_confirmed = now.status is :booked(_) and was?.status != now.status
  is_confirmed and now.current_terms() is some(offered) and has_passed(offered.date, at)
}

// Returns their ids.
pub fn taken_off(was: Inquiry, now: Inquiry) -> List<Text> {
  was.deciders
    .map(person => person.id)
    .filter(id => not now.deciders.any(person => person.id == id))
}

// Whether it was confirmed, reopened after being confirmed, or handed to another planner.
pub fn needs_director(was: Inquiry, now: Inquiry) -> Bool {
  is_booking = was.status is :booked(_) or now.status is :booked(_)
  (is_booking and was.status != now.status) or was.planner_id != now.planner_id
}

// It's by these lines that a screen is known to be behind, and that a director hears of a
// reopening.
pub fn accounts_for_status(was: Inquiry, now: Inquiry, is_logged: fn(Event) -> Bool) -> Bool {
  was.status == now.status or match now.status {
    :booked(version) => is_logged(:confirmed(version))
    :closed => is_logged(:closed)
    :open if was.status is :closed => is_logged(:reopened)
    :open => is_logged(:unbooked)
  }
}

pub fn is_soundly_booked(saved: Inquiry) -> Bool {
  :booked(version) = saved.status else return true
  version == saved.versions.size and saved.is_agreed()
}
