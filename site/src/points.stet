// What a decision maker needs to hear.
import ../../src/standing { Person, Point }
import ./showing { term_text, TopicIcon }

pub fn standing_text(person: Person, current: Int) -> Text {
  version = person.shown.yes_version else return "No yes yet"
  if person.agrees and version == current { return "Yes to version {version}" }
  if person.agrees { return "Yes to version {version} still stands" }
  if person.points.all(point => point.reason is :new_say) {
    return "Yes to version {version} doesn't cover"
  }

  if person.points.all(point => point.reason is :new_say | :said_no) {
    return "Said no since their yes to version {version}"
  }

  "Changed since their yes to version {version}"
}

pub view PointList(person: Person) {
  <dl class="points">
    for point in person.points {
      <div>
        <dt><TopicIcon topic={point.topic}/>{point.topic.label}</dt>
        <dd><PointValue point={point} is_theirs={person.profile.topics.has(point.topic)}/></dd>
      </div>
    }
  </dl>
}

view PointValue(point: Point, is_theirs: Bool) {
  live was = point.was.map(earlier => term_text(earlier, point.topic)) else ""

  if point.reason is :changed { <del>{@was}</del> " → " }
  <strong>{term_text(point.now, point.topic)}</strong>
  if point.reason is :changed_back { <small>" changed to {@was}, and changed back"</small> }
  if point.reason is :new_say { <small>" newly theirs to decide"</small> }
  if not is_theirs and point.reason is :said_no {
    <small>" no longer theirs to decide"</small>
  } else if not is_theirs {
    <small>" No longer theirs to decide, but it changed while it was."</small>
  }
}
