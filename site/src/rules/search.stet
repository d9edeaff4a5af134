// Looks for people who fit together on one voyage, by trying each entry as the ancestor.
import ./clues { has_group, none_beats }
import ./evidence { Judge }
import ./group { Group, best_group }
import ./query { Query }
import ./register { Voyage }
import ./tables { Tables }

// Every group that has more for it than against it, or the ancestor's number, with the best first.
pub fn search(voyages: [Frozen<Voyage>], query: Query, judge: Judge) -> List<Group> {
  claim every group in result { voyages.has(group.voyage) }
  claim every group in result { group.scores_its_clues(query, judge) }
  claim every group in result { group.is_plausible(query, judge) }
  claim every place in 1..result.size { result[place - 1].points >= result[place].points }
  claim every group in result {
    group.is_worth_listing(query) and group.misses_nobody(query, judge)
  }

  claim every group in result { group.is_best(query, judge) }

  // No group is left out, except for one with the same ancestor that scores as much or more.
  claim every voyage in voyages {
    every line in 0..voyage.entries.size { is_covered(result, voyage, line, query, judge) }
  }

  // No entry is the ancestor twice.
  claim if are_different(voyages) { have_different_ancestors(result) }

  var groups = List<Group>()
  for at, voyage in voyages {
    invariant every done in voyages[..at] {
      every line in 0..done.entries.size { is_covered(groups, done, line, query, judge) }
    }

    invariant every group in groups { voyages[..at].has(group.voyage) }
    invariant every group in groups {
      group.is_worth_listing(query)
        and group.is_plausible(query, judge)
        and group.misses_nobody(query, judge)
        and group.is_best(query, judge)
    }

    invariant if are_different(voyages) { have_different_ancestors(groups) }

    tables = Tables(voyage, query, judge)
    for line in 0..voyage.entries.size {
      invariant every done in voyages[..at] {
        every other in 0..done.entries.size { is_covered(groups, done, other, query, judge) }
      }

      invariant every group in groups {
        group.is_worth_listing(query)
          and group.is_plausible(query, judge)
          and group.misses_nobody(query, judge)
          and group.is_best(query, judge)
      }

      invariant every tried in 0..line { is_covered(groups, voyage, tried, query, judge) }
      invariant every group in groups {
        voyages[..at].has(group.voyage) or (group.voyage == voyage and group.ancestor_line < line)
      }

      invariant if are_different(voyages) { have_different_ancestors(groups) }

      group = best_group(voyage, line, query, tables, judge) else continue
      if group.points > 0 or query.ancestor.is_numbered() { groups.push(group) }
    }
  }

  groups.sort_by(group => -group.points)
  groups
}

// Whether the best group with this ancestor is listed, if it has more for it than against it, or
// the ancestor has a number.
pub spec fn is_covered(
  groups: [Group],
  voyage: Frozen<Voyage>,
  line: Size,
  query: Query,
  judge: Judge,
) -> Bool {
  (if query.ancestor.number is none {
    none_beats(0, voyage, line, query, judge)
  } else {
    not has_group(voyage, line, query, judge)
  })
    or any group in groups {
      group.voyage == voyage
        and group.ancestor_line == line
        and none_beats(group.points, voyage, line, query, judge)
    }
}

pub spec fn are_different(voyages: [Frozen<Voyage>]) -> Bool {
  every later, voyage in voyages { not voyages[..later].has(voyage) }
}

pub spec fn have_different_ancestors(groups: [Group]) -> Bool {
  every i, one in groups {
    every j, other in groups {
      i == j or one.voyage != other.voyage or one.ancestor_line != other.ancestor_line
    }
  }
}
