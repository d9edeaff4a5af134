import icons { Icon }
import ../report/findings { age_text }
import ../research
import ../rules/names { Name, has_unsearched_letters, letters_of, says_blank }
import ../rules/register { Sex, number_text, read_number }
import ../rules/story { Traveler, Who }
import ../rules/years { read_age }

const taken_as_blank = "Taken as a blank."

pub view TravelerFields(role: Str, who: Who, traveler: Traveler, asks_sex: Bool) {
  <div class="fields">
    <NameField
      role={role}
      label="Name"
      text={traveler.name}
      on.input={research.set_text(who, :name, value)}
    />
    <NameField
      role={role}
      label="Father’s name"
      text={traveler.father}
      on.input={research.set_text(who, :father, value)}
    />
    <TextField
      role={role}
      label="Age then, or birth year"
      text={traveler.age}
      reading={read_age(traveler.age).map(age_text)}
      help="Not searched. Try “about 20” or “1850–55”."
      on.input={research.set_text(who, :age, value)}
    />
    <NameField
      role={role}
      label="Home district"
      text={traveler.district}
      on.input={research.set_text(who, :district, value)}
    />
    if asks_sex {
      <label>
        "Sex"
        <select
          aria-label="{role}: Sex"
          value={traveler.sex}
          on.change={research.set_sex(who, value)}
        >
          <option value="">"Not known"</option>
          for sex in Sex.all { <option value={sex.name}>{sex.label}</option> }
        </select>
      </label>
    }
    <NumberField
      role={role}
      text={traveler.number}
      on.input={research.set_text(who, :number, value)}
    />
  </div>
  if not traveler.ruled_out.is_empty() {
    <RuledOut role={role} who={who} numbers={traveler.ruled_out}/>
  }
}

view RuledOut(role: Str, who: Who, numbers: [Int]) {
  <div class="ruled-out">
    <span class="note">"Ruled out:"</span>
    for number in numbers {
      <button
        class="small"
        aria-label="{role}: Put back {number_text(number)}"
        data-tip="Put back"
        on.click={research.put_back(who, number)}
      >
        {number_text(number)}<Icon name={icons.undo_2}/>
      </button>
    }
  </div>
}

view NameField(role: Str, label: Str, text: Str, on.input: Text) {
  live is_meant_blank = says_blank(letters_of(text))
  live is_cut_short = has_unsearched_letters(text) and not @is_meant_blank

  <TextField
    role={role}
    label={label}
    text={text}
    reading={if @is_meant_blank { taken_as_blank } else { Name.read(text).map(_ => Text("")) }}
    help="Not searched. Give a name in the letters A to Z."
    warning={if @is_cut_short { "Only the letters A to Z are searched." } else { none }}
    on.input={on.input(value)}
  />
}

view NumberField(role: Str, text: Str, on.input: Text) {
  live number = read_number(text, research.voyages)

  <TextField
    role={role}
    label="Entry number"
    text={text}
    reading={if says_blank(letters_of(text)) { taken_as_blank } else { @number.map(_ => Text("")) }}
    help="Not searched. No entry has that number."
    on.input={on.input(value)}
  />
}

// `reading` says how the text was understood. If it wasn't, `help` is shown in its place. `warning`
// is for text that was understood only in part.
pub view TextField(
  role: Str,
  label: Str,
  text: Str,
  reading: Text?,
  help: Str,
  warning: Text? = none,
  on.input: Text,
) {
  live is_unread = reading is none and not text.is_blank()

  <label>
    {label}
    <input
      aria-label="{role}: {label}"
      aria-invalid={@is_unread}
      placeholder="Not known"
      maxlength="60"
      autocomplete="off"
      spellcheck="false"
      value={text}
      on.input={on.input(value)}
    />
    if @is_unread {
      <small class="warning">{help}</small>
    } else if warning is some(words) {
      <small class="warning">{words}</small>
    } else if reading is some(words) and words != "" {
      <small>{words}</small>
    }
  </label>
}
