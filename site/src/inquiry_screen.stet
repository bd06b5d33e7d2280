// One inquiry: its proposal, who has agreed to it, and how it got there.
import icons { Icon }
import ../../src/details { Details }
import ../../src/history
import ./history_list { HistoryList }
import ./inquiry_menu { HandOverNotice, InquiryMenu }
import ./layout { Shell }
import ./person_card { PersonCard }
import ./person_dialog { AddPersonDialog }
import ./proposal_card { ProposalCard }
import ./stage_banner { StageBanner }
import ./versions_table { VersionsTable }

view InquiryScreen(id: Text) at "/inquiries/{id}" in Shell {
  live inquiry = await Server.details.get(id)
  live lines = await Server.history.list(id)

  <title>{@inquiry.title}</title>
  <main class="flow">
    <header>
      <hgroup>
        <h1>{@inquiry.title}</h1>
        <p>"Planned by {@inquiry.planner}"</p>
      </hgroup>
      <InquiryMenu inquiry={@inquiry}/>
    </header>
    if @inquiry.needs_handing_over { <HandOverNotice inquiry={@inquiry}/> }
    <StageBanner inquiry={@inquiry}/>
    <ProposalCard inquiry={@inquiry}/>
    <DecisionMakers inquiry={@inquiry}/>
    if @inquiry.proposals.size > 1 {
      <section><h2>"Versions"</h2><VersionsTable inquiry={@inquiry}/></section>
    }
    <section><h2>"History"</h2><HistoryList id={id} lines={@lines}/></section>
  </main>
}

view DecisionMakers(inquiry: Details) {
  var is_adding = false

  <section>
    <header>
      <h2>"Decision makers"</h2>
      if inquiry.allowed.has(:revise) {
        <button on.click={@is_adding = true}>
          <Icon name={icons.user_round_plus}/>"Add a person"
        </button>
      }
    </header>
    if inquiry.people.is_empty() {
      <p class="empty">"Nobody is on this inquiry, so nobody can say yes to it."</p>
    }
    <ul class="cards">
      for person in inquiry.people key person.shown.id {
        <PersonCard inquiry={inquiry} person={person}/>
      }
    </ul>
  </section>
  if @is_adding {
    <AddPersonDialog id={inquiry.id} on.close={@is_adding = false}/>
  }
}
