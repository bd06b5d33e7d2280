// Every version, with what it changed, and whose latest yes it has.
import fields
import icons { Icon }
import locale
import extra/data_table
import ../../share/terms { Topic }
import ../../src/details { Details, Proposal }
import ../../src/standing { Person }
import ./showing { term_text }

data VersionRow { number: Int }

VersionRow is fields.Fields

pub view VersionsTable(inquiry: Details) {
  live rows = inquiry.proposals.reversed().map(proposal => VersionRow { number: proposal.number })
  live columns = [drawn_column("version", "Version")]
    + Topic.all.map(topic => drawn_column(topic.name, topic.label))
    + [drawn_column("yeses", "Latest yes from")]
  live table = data_table.table(@rows, row => "{row.number}", @columns)

  <data_table.Table table={@table} label="Versions" class="versions">
    view cell(row, field) {
      proposal = inquiry.proposals.get(row.number - 1) else return
      if Topic.from_name(field) is some(topic) {
        <Term proposal={proposal} topic={topic}/>
      } else if field == "version" {
        <strong>"Version {proposal.number}"</strong>
        <small class="muted">" {locale.moment_date(proposal.at)}"</small>
      } else {
        <Yeses people={inquiry.people.filter(it => it.shown.yes_version == proposal.number)}/>
      }
    }
  </data_table.Table>
  if @table.page_count > 1 { <data_table.Footer table={@table}/> }
}

fn drawn_column(field: Str, label: Str) -> data_table.Column {
  data_table.column(field, label, cell_class: "wrap", has_data: false)
}

view Term(proposal: Proposal, topic: Topic) {
  live text = term_text(proposal.terms, topic)

  if proposal.changed.has(topic) {
    <mark title="Changed in this version">{@text}</mark>
  } else {
    "{@text}"
  }
}

view Yeses(people: List<Person>) {
  <span class="yeses">
    for person in people key person.shown.id {
      <span class="badge" class.success={person.agrees} class.warning={not person.agrees}>
        if person.agrees {
          <Icon name={icons.check}/>
          {person.profile.name}
        } else {
          "{person.profile.name}, to ask again"
        }
      </span>
    }
  </span>
}
