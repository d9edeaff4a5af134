// Explains the search, with the very weights that it uses.
import fields
import extra/data_table
import ../report/report { close_call }
import ../rules/evidence { Field, Tie, Weight, arrival_weight, neighbor_reach, port_weight }

pub view Method() {
  <div class="method">
    <div class="prose">
      <h2>"How candidates are found"</h2>
      <p>
        "From 1834, some 450,000 people came to Mauritius under indenture, most of them from India. English- and French-speaking clerks wrote their names by ear, and often guessed their ages. The registers here imitate theirs, and hold no real person."
      </p>
      <h3>"One ship, and one entry each"</h3>
      <p>
        "If you give no entry numbers, each entry is tried as your ancestor, unless its name conflicts and there’s more against it than for it. The relatives are then looked for on that ship alone, and no entry stands for two of them. One who can’t be found there is shown as missing. That costs no points, so if A lacks anyone, you’re told above the candidates."
      </p>
      <h3>"The family as a whole"</h3>
      <p>
        "Each relative is compared with your ancestor. The mother, brothers and sisters are also compared with the father, and sons and daughters with the husband, by their family line, their age gap and the clerk’s remarks. That’s only if the story has just one such man, and an entry is found for him. No other pairs are compared."
      </p>
      <h3>"Choosing the group"</h3>
      <p>
        "Each ancestor gets the group that has the most points, and of equals the one that finds most relatives. Every relative has to score 0 or more, unless you gave their number. Their clues with the father or the husband count in their own score, and not in his. If he has no number, he’s left missing when every entry for him would lower the group’s points."
      </p>
      <h3>"Under another name"</h3>
      <p>
        "Your ancestor may have gone by another name. So an entry whose name is its only conflicting field is tried too, if someone on its ship has a name that agrees with a relative’s, and a family line or a clerk’s remark with it that agrees. That person has to score 0 or more as the relative, before they’re compared with any father or husband, and not be ruled out."
      </p>
      <h3>"Entry numbers"</h3>
      <p>
        "If you give a traveler’s entry number, they have that entry in every candidate, however badly it scores, and even under another name. No other entry can be theirs, fit about as well or vouch as them, and theirs can’t stand for anyone else. The number earns no points: the entry’s clues count as usual, and the others are chosen for the most points. A group has to score above 0 unless your ancestor has a number, so that number alone is enough to search by. No group fits if the entry is ruled out for that traveler, if two travelers have one number, or if their numbers are on different ships, and then you’re told which."
      </p>
      <h3>"Spellings and ages"</h3>
      <p>
        "Two names agree if your equivalences turn one into the other, and are close if one more letter would. They’re also close if one agrees with a word of the other, or with several neighboring words of it, taken together in order. Ages and years agree inside the remembered range, and are close within your leeway. You can write “young”, “about 20”, “18–25”, “the 1850s”, “before 1880” or “in or after 1877”, but not “1.5”, or a year and an age together. Only the letters A to Z of a name are searched."
      </p>
      <h3>"The clerk’s remarks"</h3>
      <p>
        "A remark counts if it joins two people who are compared. For a husband and a wife, or a father and a mother, it also conflicts if either entry says “Wife of” or “Husband of” someone else. For a father and his child, it conflicts if the child’s says “Son of” or “Daughter of” another entry that’s written as male. Your ancestor counts as a father only if written as male too. Other remarks about a third person count for nothing."
      </p>
      <h3>"Blanks"</h3>
      <p>
        "A field that the clerk left blank, or that you did, scores nothing either way. Only a conflict takes points off. A name, a district or an entry number that says just “unknown”, “not sure”, “inconnu” or “pa kone”, for example, is a blank too."
      </p>
      <h3>"A lead, never a proof"</h3>
      <p>
        "Points put the groups in order, and aren’t a probability. Those within {close_call} points of the best are said to fit about equally well. A free entry fits about as well as a relative’s if it could be theirs, and would cost {close_call} points at most. For a father or a husband whom others are compared with, those others are chosen afresh. The saved notes name any entries that you ruled out, and any equivalences of your own that are in use."
      </p>
    </div>
    <Weights/>
  </div>
}

data Row { clue: Text, agrees: Text, close: Text, conflicts: Text }
Row is fields.Fields

fn row(clue: Str, weight: Weight) -> Row {
  Row {
    clue,
    agrees: signed("+", weight.agrees),
    close: signed("+", weight.close),
    conflicts: signed("−", weight.conflicts),
  }
}

fn signed(sign: Str, points: Int) -> Text {
  if points == 0 { "0" } else { "{sign}{points}" }
}

view Weights() {
  live rows = Field.all.map(field => row(field.label, field.weight))
    + Tie.all.map(tie => row(tie.label, tie.weight))
    + [row("Arrival", arrival_weight), row("Port", port_weight)]
  live columns = [
    data_table.column("clue", "Points for", sortable: false),
    data_table.column("agrees", "Agrees", sortable: false, numeric: true),
    data_table.column("close", "Close", sortable: false, numeric: true),
    data_table.column("conflicts", "Conflicts", sortable: false, numeric: true),
  ]
  live table = data_table.table(@rows, row => row.clue, @columns)

  <div class="weights">
    <data_table.Table table={@table} label="Points for each clue" cards={false}/>
    <p class="note">
      "“Family line” compares the fathers’ names in two entries. “Shared district” compares a relative’s district with your ancestor’s, and never conflicts for a husband, wife or companion, who may come from anywhere. “Place in line” is for entries within {neighbor_reach} lines of each other."
    </p>
  </div>
}
