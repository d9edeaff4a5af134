// One traveler of a candidate: the entry as it was written, beside what's remembered.
import icons { Icon }
import extra/data_table
import widgets/toasts
import ../allowances
import ../report/findings { Finding }
import ../report/outlook { chosen_by_number }
import ../report/report { Member }
import ../research
import ../rules/register { number_text }
import ../rules/story { mention }
import ./verdicts { Observations, Quoting, VerdictMark }

pub view MemberSection(member: Member) {
  <section class="member" aria-label={member.role}>
    <header>
      <h4>{member.role}</h4>
      if member.entry is some(entry) {
        <span class="entry-number">"Entry {number_text(entry.number)}"</span>
        if entry.remark is some(remark) { <q class="written" translate="no">{remark.text()}</q> }
        if not member.is_numbered {
          // Another entry takes this one's place at once, and a double click mustn't hit that too.
          <button
            class="ghost small end"
            aria-label="Rule out {number_text(entry.number)} as {mention(member.role)}"
            on.click={if event.click_count <= 1 { rule_out(member, entry.number) }}
          >
            <Icon name={icons.user_x}/>"Rule out"
          </button>
        }
      }
    </header>
    if member.is_numbered { <p class="chosen">{chosen_by_number}</p> }
    if member.is_passed_over {
      <p class="absent">
        "An entry that’s left on this voyage could be his, but the others fit better without it."
      </p>
    } else if member.entry is none {
      <p class="absent">
        "No entry that’s left on this voyage fits. They may have been written under another name, or the story may be mistaken about the ship."
      </p>
    } else {
      <Comparison findings={member.findings} role={member.role}/>
      <Observations observations={member.ties}/>
    }
    if member.rivals_text() is some(text) { <p class="rivals">{text}</p> }
  </section>
}

action rule_out(member: Member, number: Int) {
  overlap if running

  who = member.who
  research.rule_out(who, number)
  notice = "{number_text(number)} is ruled out as {mention(member.role)}."
  if await toasts.show_with_button(notice, "Undo") { research.put_back(who, number) }
}

view Comparison(findings: List<Finding>, role: Str) {
  live columns = [
    data_table.column("field", "Field", sortable: false),
    data_table.column("remembered", "Remembered", sortable: false),
    data_table.column("written", "As written", sortable: false, cell_class: "on-paper"),
    data_table.column("verdict", "Finding", sortable: false),
  ]
  live table = data_table.table(findings, finding => finding.field.name, @columns)

  <data_table.Table
    table={@table}
    label="{role}: the story beside the entry"
    class="comparison"
    cards={false}
  >
    view cell(finding, column) {
      match column {
        "field" => <span class="topic">{finding.field.label}</span>
        "remembered" => if finding.remembered == "" {
          <span class="blank">"not known"</span>
        } else if finding.is_of_a_name() {
          <span translate="no">{finding.remembered}</span>
        } else {
          {finding.remembered}
        }
        "written" => <Written text={finding.written}/>
        else => <div class="finding">
          <VerdictMark verdict={finding.verdict}/>
          <span class="note">
            <Quoting sentence={finding.note}/>
            if finding.is_respellable() { <SameName finding={finding} role={role}/> }
          </span>
        </div>
      }
    }
  </data_table.Table>
}

// A family may know that two spellings are one name, where no general equivalence would say so.
// A notice or a label can't be kept from being translated, so neither quotes them.
view SameName(finding: Finding, role: Str) {
  fn allow() {
    _ = allowances.add([finding.remembered, finding.written])
    toasts.show("The two spellings now agree. You can change that under Spellings and ages.")
  }

  <button
    class="link"
    aria-label="{role}: {finding.field.label}: Treat as the same"
    on.click={allow()}
  >
    "Treat as the same"
  </button>
}

// A browser's translation would respell a name, so it's told to leave these alone.
pub view Written(text: Str) {
  if text == "" {
    <span class="blank">"blank"</span>
  } else {
    <span class="written" translate="no">{text}</span>
  }
}
