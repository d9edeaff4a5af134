import icons { Icon }
import ../report/hints { Hint, traveler_hint }
import ../research
import ../rules/register { Sex, number_text }
import ../rules/story { Traveler, Typed, Who }

pub view TravelerFields(role: Str, who: Who, traveler: Traveler, asks_sex: Bool) {
  <div class="fields">
    <TypedField role={role} who={who} field={:name} text={traveler.name}/>
    <TypedField role={role} who={who} field={:father} text={traveler.father}/>
    <TypedField role={role} who={who} field={:age} text={traveler.age}/>
    <TypedField role={role} who={who} field={:district} text={traveler.district}/>
    if asks_sex {
      <label>
        "Sex"
        <select
          aria-label="{role}: Sex"
          value={traveler.sex}
          on.change={research.set_sex(who, value)}
        >
          <option value="">"Not known"</option>
          for sex in Sex.all { <option value={sex.name}>{sex.label}</option> }
        </select>
      </label>
    }
    <TypedField role={role} who={who} field={:number} text={traveler.number}/>
  </div>
  if not traveler.ruled_out.is_empty() {
    <RuledOut role={role} who={who} numbers={traveler.ruled_out}/>
  }
}

view RuledOut(role: Str, who: Who, numbers: [Int]) {
  <div class="ruled-out">
    <span class="note">"Ruled out:"</span>
    for number in numbers {
      <button
        class="small"
        aria-label="{role}: Put back {number_text(number)}"
        data-tip="Put back"
        on.click={research.put_back(who, number)}
      >
        {number_text(number)}<Icon name={icons.undo_2}/>
      </button>
    }
  </div>
}

table label_of(field: Typed) -> Str {
  :name     => "Name"
  :father   => "Father’s name"
  :age      => "Age then, or birth year"
  :district => "Home district"
  :number   => "Entry number"
}

view TypedField(role: Str, who: Who, field: Typed, text: Str) {
  <TextField
    role={role}
    label={label_of(field)}
    text={text}
    hint={traveler_hint(field, text, research.voyages)}
    on.input={research.set_text(who, field, value)}
  />
}

pub view TextField(role: Str, label: Str, text: Str, hint: Hint, on.input: Text) {
  <label>
    {label}
    <input
      aria-label="{role}: {label}"
      aria-invalid={hint is :unsearched(_)}
      placeholder="Not known"
      maxlength="60"
      autocomplete="off"
      spellcheck="false"
      value={text}
      on.input={on.input(value)}
    />
    match hint {
      :nothing => {}
      :read_as(words) => <small>{words}</small>
      :partly_searched(words) | :unsearched(words) => <small class="warning">{words}</small>
    }
  </label>
}
