// A planner's list of people to ask, and a director's list of bookings to confirm.
import icons { Icon }
import locale
import ../../src/desk
import ../../src/details { Details }
import ./inquiry_menu { HandOverNotice }
import ./layout { Shell }
import ./person_card { PersonCard }
import ./points { standing_text }
import ./proposal_card { ProposalCard }
import ./stage_banner { StageBanner }

view ToAskScreen() at "/to-ask" in Shell {
  live inquiries = await Server.desk.to_ask()
  live first_waiting = @inquiries.first_where(inquiry => inquiry.awaits_only_replies)?.id

  <title>"To ask"</title>
  <main class="flow">
    <header>
      <hgroup>
        <h1>"To ask"</h1>
        <p>"Who your inquiries are waiting for, and what each of them needs to hear."</p>
      </hgroup>
    </header>
    if @inquiries.is_empty() {
      <AllDone>"None of your inquiries is waiting for anyone."</AllDone>
    }

    // There's one loop, so that a dialog stays open if its inquiry moves past the heading.
    for inquiry in @inquiries key inquiry.id {
      if inquiry.id == @first_waiting { <h2 class="waiting">"Waiting for replies"</h2> }
      <section>
        <InquiryHeading inquiry={inquiry}/>
        if inquiry.needs_handing_over { <HandOverNotice inquiry={inquiry}/> }
        <LeftToAsk inquiry={inquiry}/>
      </section>
    }
  </main>
}

view LeftToAsk(inquiry: Details) {
  live people = inquiry.people.filter(person => not person.agrees)

  if inquiry.stage is :drafting {
    <ProposalCard inquiry={inquiry}/>
  } else if inquiry.stage is :date_passed or @people.is_empty() {
    <StageBanner inquiry={inquiry}/>
  } else {
    <ul class="cards">
      for person in @people key person.shown.id { <PersonCard inquiry={inquiry} person={person}/> }
    </ul>
  }
}

view ToConfirmScreen() at "/to-confirm" in Shell {
  live inquiries = await Server.desk.to_confirm()

  <title>"To confirm"</title>
  <main class="flow">
    <header>
      <hgroup>
        <h1>"To confirm"</h1>
        <p>"Inquiries where nobody is left to ask."</p>
      </hgroup>
    </header>
    if @inquiries.is_empty() {
      <AllDone>"No booking is waiting for you to confirm it."</AllDone>
    }
    for inquiry in @inquiries key inquiry.id {
      <section>
        <InquiryHeading inquiry={inquiry}/>
        <ProposalCard inquiry={inquiry}/>
        <ul class="row agreed">
          for person in inquiry.people key person.shown.id {
            <li class="badge success">
              <Icon name={icons.check}/>
              "{person.profile.name}: {standing_text(person, inquiry.review.version)}"
            </li>
          }
        </ul>
        <StageBanner inquiry={inquiry}/>
      </section>
    }
  </main>
}

view InquiryHeading(inquiry: Details) {
  <hgroup>
    <h2><a href="/inquiries/{inquiry.id}">{inquiry.title}</a></h2>
    <p>
      if inquiry.proposals.last() is some(current) {
        "{locale.date(current.terms.date)} at {current.terms.venue}, version {current.number}. "
      }
      "Planned by {inquiry.planner}."
    </p>
  </hgroup>
}

view AllDone(children: view()) {
  <div class="empty"><Icon name={icons.circle_check}/><p>children()</p></div>
}
