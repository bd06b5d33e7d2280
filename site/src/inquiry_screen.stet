// One inquiry: its proposal, who has agreed to it, and how it got there.
import ../../src/details
import ../../src/history
import ./history_list { HistoryList }
import ./layout { Shell }
import ./proposal_card { ProposalCard }

view InquiryScreen(id: Text) at "/inquiries/{id}" in Shell {
  live inquiry = await Server.details.get(id)
  live lines = await Server.history.list(id)

  <title>{@inquiry.title}</title>
  <main class="flow">
    <header>
      <hgroup>
        <h1>{@inquiry.title}</h1>
        <p>"Planned by {@inquiry.planner}"</p>
      </hgroup>
    </header>
    <ProposalCard inquiry={@inquiry}/>
    <HistoryList id={id} lines={@lines}/>
  </main>
}
