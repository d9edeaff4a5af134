// Every voyage, by its port and its year. Those with a candidate aboard carry its letter.
import icons { Icon }
import ../browsing
import ../research
import ../rules/register { Port, Voyage }
import ../rules/years { read_years }

const first_year = 1849
const end_year = 1892

// How far along the timeline a year begins, in percent.
fn position(year: Int) -> F64 {
  F64(year.clamp(first_year, end_year) - first_year) * 100.0 / F64(end_year - first_year)
}

pub view Timeline() {
  <div class="timeline" role="group" aria-label="Voyages by year">
    <div class="sea">
      if read_years(research.story.arrival) is some(span)
          and position(span.low) < position(span.high + 1) {
        (from, to) = (position(span.low), position(span.high + 1))
        <div
          class="remembered"
          style.left="{from.round_to(1)}%"
          style.width="{(to - from).round_to(1)}%"
        >
          <span>"remembered"</span>
        </div>
      }
      for port in Port.all {
        <div class="lane">
          <span class="port">{port.label}</span>
          for voyage in research.voyages if voyage.port == port key voyage.ship {
            <Ship voyage={voyage}/>
          }
        </div>
      }
      <div class="years">
        for year in 1850..end_year by 10 { <span style.left="{middle_of(year)}%">"{year}"</span> }
      </div>
    </div>
  </div>
}

fn middle_of(year: Int) -> F64 { ((position(year) + position(year + 1)) / 2.0).round_to(1) }

view Ship(voyage: Voyage) {
  live letters =
    research.found.candidates.filter(it => it.voyage.ship == voyage.ship).map(it => it.letter)
  live is_current = match browsing.panel {
    :registers => browsing.ships.has(voyage.ship)
    else => research.opened?.voyage.ship == voyage.ship
  }

  <button
    class="plain boat"
    class.has-candidate={not @letters.is_empty()}
    style.left="{middle_of(voyage.year)}%"
    aria-current={@is_current}
    aria-label="Register of the {voyage.ship}, {voyage.year}"
    data-tip="{voyage.ship}, {voyage.year}: {voyage.entries.size} entries"
    on.click={browsing.open_register(voyage.ship)}
  >
    if @letters.is_empty() { <Icon name={icons.sailboat}/> } else { {@letters.join(" ")} }
  </button>
}
