// Every entry as it was written, to read through or to check a candidate against.
import fields
import extra/data_table { DataTable }
import ../browsing
import ../research
import ../rules/register { Entry, Voyage, number_text }
import ./member { Written }

data Line {
  number: Text,
  name: Text,
  father: Text,
  sex: Text,
  age: Int?,
  district: Text,
  remark: Text,
  ship: Text,
  year: Int,
}

Line is fields.Fields

fn line_of(entry: Entry, voyage: Voyage) -> Line {
  Line {
    number: number_text(entry.number),
    name: entry.name?.written else "",
    father: entry.father?.written else "",
    sex: entry.sex?.letter else "",
    age: entry.age.map(age => Int(age)),
    district: entry.district?.written else "",
    remark: entry.remark?.text() else "",
    ship: voyage.ship,
    year: voyage.year,
  }
}

pub view Registers() {
  live lines =
    research.voyages.flat_map(voyage => voyage.entries.map(entry => line_of(entry, voyage)))
  live columns = [
    data_table.column("number", "Entry"),
    data_table.column("name", "Name", cell_class: "on-paper"),
    data_table.column("father", "Father’s name", cell_class: "on-paper"),
    data_table.column("sex", "Sex", cell_class: "on-paper", searchable: false),
    data_table.column("age", "Age", cell_class: "on-paper", searchable: false),
    data_table.column("district", "District", cell_class: "on-paper"),
    data_table.column("remark", "Remark", cell_class: "on-paper"),
    data_table.column("ship", "Ship", filter: true, also_shows: ["year"]),
  ]
  live table = data_table.table(
    @lines,
    line => line.number,
    @columns,
    browsing.query,
    on.query: browsing.set_query(value),
  )

  <p class="muted">
    "These are the invented entries, as they were written. The search box here finds exact spellings only."
  </p>
  <DataTable table={@table} label="The registers" class="registers" cards={false}>
    view cell(line, column) {
      match column {
        "number" => <EntryNumber number={line.number}/>
        "ship" => "{line.ship}, {line.year}"
        "remark" => if line.remark != "" { <Written text={line.remark}/> }
        else => <Written text={@table.cell_text(line, column)}/>
      }
    }
  </DataTable>
}

// An entry of the open candidate is marked with whom it might be.
view EntryNumber(number: Str) {
  <span id="entry-{number}" class="entry-anchor" tabindex="-1">{number}</span>

  candidate = research.opened else return

  for index, member in candidate.members key index {
    if member.entry is some(entry) and number_text(entry.number) == number {
      <small class="in-candidate">"{member.role} in {candidate.letter}?"</small>
    }
  }
}
