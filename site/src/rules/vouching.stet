// An ancestor may have gone by another name, and then a relative's entry has to vouch for theirs.
import ./clues { is_vouched_for, someone_vouches }
import ./evidence { Field, Judge }
import ./query { Query }
import ./register { Voyage }
import ./tables { Tables }

// Whether a relative's entry vouches for the one at `line`, and none of that one's fields conflicts
// but its name.
pub fn may_have_another_name(
  voyage: Voyage,
  line: Size,
  query: Query,
  tables: Tables,
  judge: Judge,
) -> Bool {
  proved require line < voyage.entries.size and tables.are_for(voyage, query, judge)
  claim result == is_vouched_for(voyage, line, query, judge)

  // Few entries have a voucher, so asking that first saves comparing most entries' fields again.
  has_voucher(voyage, line, query, tables, judge) and Field.all.all(field => {
    field == :name
      or judge.field(field, query.ancestor, voyage.entries[line], voyage.year) != :conflicts
  })
}

fn has_voucher(voyage: Voyage, line: Size, query: Query, tables: Tables, judge: Judge) -> Bool {
  proved require line < voyage.entries.size and tables.are_for(voyage, query, judge)
  claim result == someone_vouches(voyage, line, query, judge)

  ancestor = voyage.entries[line]
  for who, kin in query.relatives {
    fits = tables.fits[who]
    for other, entry in voyage.entries {
      if other == line or fits.names[other] != :agrees { continue }
      fit = fits.offers[other] else continue
      if not kin.person.is_numbered()
          and query.relatives.any(it => it.person.number == entry.number) {
        continue
      }

      is_tied = judge.tie(:remark, kin.relation, entry, ancestor, voyage.entries) == :agrees
        or judge.tie(:fathers, kin.relation, entry, ancestor, voyage.entries) == :agrees
      if is_tied and fit + judge.kinship(kin.relation, entry, ancestor, voyage.entries) >= 0 {
        return true
      }
    }
  }

  false
}
