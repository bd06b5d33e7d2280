// Inquiries as the first release saved them, which are converted as they're read.
import server/store
import ../share/terms { Topic }
import ./agreement { Say, Topics, Version, Yes }
import ./inquiry { Decider, Inquiry, Name, Relation, Status, Title }

// `lapsed_over` has the topics that had ended this yes by the time that their say was changed.
data YesV1 { version: Int, topics: List<Topic>, lapsed_over: List<Topic> = [] }
data SayV1 { topics: Topics, yes: YesV1? = none }
data DeciderV1 { id: Text, name: Name, relation: Relation, say: SayV1 }

pub type InquiryV1 {
  title: Title,
  planner_id: Text,
  status: Status = :open,
  versions: List<Version> = [],
  deciders: List<DeciderV1> = [],
}

pub InquiryV1 is store.Row

pub fn InquiryV1.upgraded(self) -> Inquiry {
  InquiryV1 { title, planner_id, status, versions, deciders } = self
  people = deciders.map(person => {
    DeciderV1 { id, name, relation, say } = person
    Decider { id, name, relation, say: say.upgraded(versions.size) }
  })

  Inquiry { title, planner_id, status, versions, deciders: people }
}

// These rows don't say when a topic was someone's. So each that they have, or that ended their yes,
// counts as theirs all along, which neither ends a yes nor brings one back.
fn SayV1.upgraded(self, version_count: Size) -> Say {
  yes = @yes else return Say { topics: @topics }
  all_along = Topic.all.filter(topic => @topics.has(topic) or yes.lapsed_over.has(topic))
  Say {
    topics: @topics,
    yes: Yes { version: yes.version, topics: yes.topics },
    past_topics: List.filled(version_count, all_along),
  }
}
