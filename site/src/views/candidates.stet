// The few groups that fit best, and the evidence for whichever is open.
import browser
import icons { Icon }
import widgets/tabs
import ../allowances
import ../browsing
import ../report/advice { advice }
import ../report/notes { notes }
import ../report/outlook { absences, caution, no_group, outlook, question_to_ask }
import ../report/report { Candidate }
import ../research
import ../rules/register { number_text }
import ./member { MemberSection, Written }
import ./verdicts { Observations, Quoting, VerdictIcon }

pub view Candidates() {
  live candidates = research.found.candidates

  if research.opened is some(opened) {
    <div class="outlook">
      <div role="status">
        <p>{outlook(research.found)}</p>
        if absences(research.found) is some(sentence) { <p>{sentence}</p> }
      </div>
      if question_to_ask(research.found, research.story, allowances.judge) is some(question) {
        <p class="question">
          <Icon name={icons.message_circle_question_mark}/>
          <span><Quoting sentence={question}/></span>
        </p>
      }
    </div>
    <tabs.Tabs
      id="candidates"
      class="candidate-tabs"
      aria-label="Candidates"
      items={@candidates.map(it => it.number)}
      selected={opened.number}
      on.select={research.open_candidate(value)}
    >
      view label(number) {
        if @candidates.first_where(it => it.number == number) is some(candidate) {
          <Summary candidate={candidate}/>
        }
      }
    </tabs.Tabs>
    <tabs.Panel id="candidates" class="candidate"><Evidence candidate={opened}/></tabs.Panel>
  } else {
    <NoCandidates/>
  }
}

view NoCandidates() {
  <div class="nothing" role="status">
    if research.story.query(research.voyages).is_blank() {
      <h2>"Begin with whatever you know."</h2>
      <p>
        "One name is enough, spelled any way you like. A field that’s left blank never counts against anyone."
      </p>
    } else {
      <h2>{no_group}</h2>
      for paragraph in advice(research.story, research.voyages) { <p>{paragraph}</p> }
    }
  </div>
}

view Summary(candidate: Candidate) {
  <span class="summary-head">
    <span class="letter">{candidate.letter}</span>
    <span class="ship">{candidate.voyage.ship}<small>"{candidate.voyage.year}"</small></span>
  </span>
  <span class="summary-names">
    for index, member in candidate.members key index {
      if member.entry is some(entry) {
        <span>
          <Written text={entry.name?.written else ""}/><small>{number_text(entry.number)}</small>
        </span>
      } else {
        <span class="blank">"no entry found"</span>
      }
    }
  </span>
  <span class="tally">
    for index, (verdict, text) in candidate.tally() key index {
      <span class="verdict is-{verdict.name}"><VerdictIcon verdict={verdict}/>{text}</span>
    }
  </span>
}

view Evidence(candidate: Candidate) {
  <header>
    <hgroup>
      <h3>{candidate.title()}</h3>
      <p>{candidate.voyage_text()}</p>
    </hgroup>
    <div class="row">
      <button class="small" data-tip="Download every candidate as text" on.click={save_notes()}>
        <Icon name={icons.download}/>"Save notes"
      </button>
      <button class="small" on.click={await see_in_register(candidate)}>
        <Icon name={icons.book_open}/>"See in the register"
      </button>
    </div>
  </header>
  <p class="caution">{caution}</p>
  <Observations observations={candidate.observations}/>
  for index, member in candidate.members key index { <MemberSection member={member}/> }
}

fn save_notes() {
  text = notes(research.found, research.story, allowances.spellings)
  Files.download(File([text], "arrival-notes.txt"))
}

fn see_in_register(candidate: Candidate) {
  id = "entry-{number_text(candidate.number)}"
  browsing.open_register(candidate.voyage.ship)
  await next_draw()
  Window.focus(id)
  Window.scroll_into_view(id)
}
