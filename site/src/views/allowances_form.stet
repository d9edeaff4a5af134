// Edits the spelling equivalences and the leeway in years, while the candidates follow along.
import icons { Icon }
import widgets/combobox { MultiSelect, Option }
import widgets/dialog
import widgets/toasts
import ../allowances
import ../report/findings { explain }
import ../rules/evidence { likeness_verdict }
import ../rules/names { Name }
import ../rules/spellings { Equivalence }
import ./verdicts { Quoting, VerdictMark }

pub view AllowancesForm() {
  live leeway = allowances.judge.leeway

  <div class="story">
    <div class="traveler">
      <label>
        "Ages and years may be out by {@leeway.with_noun("year", "years")}"
        <input
          type="range"
          aria-label="Leeway in years"
          min="0"
          max="10"
          value={@leeway}
          on.input={allowances.set_leeway(value)}
        />
      </label>
      <label>
        <input
          type="checkbox"
          role="switch"
          checked={allowances.spellings.ignores_doubles}
          on.change={allowances.set_ignores_doubles(checked)}
        />
        "A doubled letter counts as one"
      </label>
    </div>
    <NameTrial/>
    <div class="traveler">
      <header>
        <h3>"Same sound"</h3>
        <button
          class="small"
          aria-label="Add an equivalence"
          on.click={Window.focus("spellings-{allowances.add([])}")}
        >
          <Icon name={icons.plus}/>"Add"
        </button>
      </header>
      <p class="note">
        "The spellings in a row may stand for each other, anywhere in a name. Type one, and press Enter."
      </p>
      <ul class="equivalences" tabindex="-1">
        for equivalence in allowances.spellings.equivalences {
          <EquivalenceRow equivalence={equivalence}/>
        }
      </ul>
    </div>
    <button disabled={allowances.are_usual} on.click={await restore()}>
      "Restore the usual allowances"
    </button>
  </div>
}

view EquivalenceRow(equivalence: Equivalence) {
  live chosen = equivalence.spellings.map(text => Option { value: text, label: text })

  <li class.is-off={not equivalence.is_on}>
    <label>
      <input
        type="checkbox"
        checked={equivalence.is_on}
        on.change={allowances.switch(equivalence.id, checked)}
      />
      {equivalence.title}
    </label>
    <button
      class="ghost icon small"
      aria-label="Remove {equivalence.title}"
      on.click={remove(equivalence)}
    >
      <Icon name={icons.trash_2}/>
    </button>
    <MultiSelect
      id="spellings-{equivalence.id}"
      aria-label="Spellings of {equivalence.title}"
      allows_custom={true}
      options={[]}
      chosen={@chosen}
      on.change={allowances.respell(equivalence.id, value.map(option => option.value))}
    >
      view chip(option) { <span translate="no">{option.label}</span> }
    </MultiSelect>
    if not equivalence.is_usable() {
      <small class="warning">"It needs two spellings, in the letters A to Z."</small>
    }
  </li>
}

action remove(equivalence: Equivalence) {
  overlap if running

  place = allowances.spellings.equivalences.find(equivalence) else return
  allowances.remove(equivalence.id)
  if await toasts.show_with_button("Removed: {equivalence.title}", "Undo") {
    allowances.put_back(equivalence, place)
  }
}

view NameTrial() {
  var first = "Lakshmi"
  var second = "Lutchmee"

  <div class="traveler">
    <h3>"Try two names"</h3>
    <div class="fields">
      <input aria-label="One spelling" maxlength="60" spellcheck="false" value={edit @first}/>
      <input aria-label="Another spelling" maxlength="60" spellcheck="false" value={edit @second}/>
    </div>
    <p class="trial" role="status">
      if Name.read(@first) is some(one) and Name.read(@second) is some(other) {
        likeness = allowances.judge.matcher.compare(one, other)
        <VerdictMark verdict={likeness_verdict(likeness)}/>
        <span class="note"><Quoting sentence={explain(likeness)}/></span>
      } else {
        <span class="note">"Type a name in each box."</span>
      }
    </p>
  </div>
}

fn restore() {
  detail = "Any equivalences that you added or changed will be forgotten."
  if await dialog.confirm(
    "Restore the usual allowances?",
    detail: detail,
    accept: "Restore",
    is_destructive: true,
  ) {
    allowances.restore()
  }
}
