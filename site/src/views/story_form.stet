// The form for what a family remembers. Every field may be left blank, and each key is saved.
import icons { Icon }
import widgets/dialog
import widgets/toasts
import ../archive/samples { Sample, sample_story }
import ../report/hints { arrival_hint }
import ../research
import ../rules/register { Port, Relation }
import ../rules/story { Relative, Story, Traveler, ancestor_role, mention }
import ./traveler_fields { TextField, TravelerFields }

pub view StoryForm() {
  live story = research.story

  <div class="story">
    <SamplePicker/>
    <div class="traveler">
      <h3>{ancestor_role}</h3>
      <TravelerFields
        role={ancestor_role}
        who={:ancestor}
        traveler={@story.ancestor}
        asks_sex={true}
      />
    </div>
    for index, relative in @story.relatives {
      <RelativeFields role={@story.role(index)} relative={relative}/>
    }
    <button id="add-relative" disabled={not @story.has_room()} on.click={add_relative()}>
      <Icon name={icons.user_plus}/>
      if @story.has_room() {
        "Add someone who traveled with them"
      } else {
        "Five relatives is the most"
      }
    </button>
    <VoyageFields arrival={@story.arrival} port={@story.port}/>
  </div>
}

view SamplePicker() {
  live shown = Sample.all.first_where(sample => sample_story(sample) == research.story)

  <div class="samples">
    <select
      aria-label="Sample story"
      value={@shown}
      on.change={if value is some(sample) { await replace_story(sample_story(sample)) }}
    >
      <option value="">"Try a sample story…"</option>
      for sample in Sample.all { <option value={sample.name}>{sample.title}</option> }
    </select>
    <button disabled={research.story == Story {}} on.click={await replace_story(Story {})}>
      "Start blank"
    </button>
  </div>
}

view RelativeFields(role: Str, relative: Relative) {
  <div class="traveler">
    <header>
      <label>
        <h3>"With their"</h3>
        <select
          id="relation-{relative.id}"
          aria-label="{role}: Relation"
          value={relative.relation}
          on.change={research.set_relation(relative.id, value)}
        >
          for relation in Relation.all { <option value={relation.name}>{relation.name}</option> }
        </select>
      </label>
      <button
        class="ghost icon small"
        aria-label="Remove {role}"
        on.click={await remove_relative(role, relative)}
      >
        <Icon name={icons.x}/>
      </button>
    </header>
    <TravelerFields
      role={role}
      who={:relative(relative.id)}
      traveler={relative.traveler}
      asks_sex={relative.relation.sex is none}
    />
  </div>
}

view VoyageFields(arrival: Str, port: Port?) {
  <div class="traveler">
    <h3>"Their voyage"</h3>
    <div class="fields">
      <TextField
        role="Voyage"
        label="Year of arrival"
        text={arrival}
        hint={arrival_hint(arrival)}
        on.input={research.set_arrival(value)}
      />
      <label>
        "Sailed from"
        <select aria-label="Voyage: Sailed from" value={port} on.change={research.set_port(value)}>
          <option value="">"Not known"</option>
          for choice in Port.all { <option value={choice.name}>{choice.label}</option> }
        </select>
      </label>
    </div>
  </div>
}

fn add_relative() {
  if research.add_relative() is some(id) { Window.focus("relation-{id}") }
}

fn remove_relative(role: Str, relative: Relative) {
  question = "Remove {mention(role)}, and what you entered about them?"
  if relative.traveler == Traveler {}
      or await dialog.confirm(question, accept: "Remove", is_destructive: true) {
    if not research.remove_relative(relative) {
      toasts.show("The story was changed in another tab, so nobody was removed.", kind: :warning)
    }

    Window.focus("add-relative")
  }
}

fn replace_story(story: Story) {
  is_own =
    research.story != Story {} and not Sample.all.any(it => sample_story(it) == research.story)
  detail = "What you entered, and any entries that you ruled out, will be forgotten."
  if not is_own
      or await dialog.confirm(
        "Replace your story?",
        detail: detail,
        accept: "Replace",
        is_destructive: true,
      ) {
    research.replace_story(story)
  }
}
