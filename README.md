# Searching for an Arrival

A web page for descendants of indentured workers in Mauritius. Enter what a family remembers of an
ancestor and the relatives who came with them, and it looks for people who fit together on one
voyage. It shows up to four candidate groups, with each agreement and conflict beside the entry as
the clerk wrote it. **The registers are invented:** 24 "Paper" ships and about 1,000 people.

- **The family's story** opens on a sample. Change any field, or start blank. Ages and years can be
  loose, as in "young", "about 20", "1850–55" or "before 1880".
- **Spellings and ages** edits the equivalences, such as u = oo = ou, and the leeway in years.
- **Candidates** suggests a question that would tell the best two apart. You can rule out an entry,
  treat two spellings as one name, or save the candidates as text.
- **The registers** lists every entry, and **How it works** gives the points for each clue.

There's no server. The story and the equivalences are kept in the browser.

    stet run --watch    # serves the page, and needs Node 22.15 or later
    stet test           # some of the tests need Chromium
    stet prove

It's written in Stet, whose pages are experimental. It has only been tried in Chromium.

## The rules, and how each is checked

The proofs are about the search and its report. What the page draws from those is only tested.

| Rule | Proved | Only tested |
|-|-|-|
| One entry never stands for two relatives | No group gives one line of a register to two travelers, and a candidate's people are its group's lines. | That no two lines of the invented archive have the same number. |
| People who traveled together share a voyage | Every entry in a candidate is in the register of that candidate's voyage. | That a relative who's only on another ship is shown as not found. |
| A blank never counts against a candidate | A field that's blank on either side scores 0, and the entry's other fields score as before. Rubbing out a field or a remark never makes two entries conflict. An entry scores below 0 only if it has a conflict. | That such entries reach the list, that a relative isn't left unfound while an entry without a conflict is free, and that text which can't be read is taken as a blank. |
| Original spellings are shown unchanged | Reading a name keeps its text, and a finding passes on the entry's name, father's name and district unchanged. | That the page shows them so, for every entry in the registers. |
| No match is presented as proven | Nothing, since it's a matter of wording. | That each candidate carries a caution, on the page and in saved notes, even when everything agrees. |

It's also proved that the search gives its groups in order of points, and that none uses an entry
for someone it was ruled out for. Comparing names, and finding the best way to share a ship's
entries among the relatives, are tested against slow models. The weights are a judgment, and haven't
been tried on real records.

## Where the brief was silent

- Everyone in a story is taken to have traveled together. There can be five relatives.
- A blank scores nothing, so an entry that agrees in that field still ranks above it. A group is
  listed only if its points add up to more than 0.
- An entry is tried as the ancestor only if its own fields score 0 or more. Relatives are compared
  with the ancestor, and not with each other.
- A relative who isn't found costs a group nothing, and is shown as missing.
- A conflict in the port or the year takes points off, but doesn't exclude a voyage.
- Names are compared by their letters from A to Z, ignoring case, accents and spaces. Equivalences
  don't chain. Names are close if they're one more letter apart and have at least four, or if one is
  a word of the other.
- "Young" is 15 to 25, and "about" adds two years on each side.

## The code

In site/src, rules/ has the comparisons and the search, report/ puts their results into words, and
archive/ invents the registers. None of those has state or views. research.stet, allowances.stet and
browsing.stet have the state, and views/ draws it.

The tables, tabs, chips, questions, toasts, tooltips and icons are Stet's own parts. Four that might
have fitted were left:

- widgets/range_slider, since a range of years has to be able to be blank or open at one end.
- extra/diff_view, since it marks up changed text, and a clerk's spelling has to be shown untouched.
- extra/panes, since the form needs only one width, and goes above the results on a phone.
- extra/undo, since the story is shared between tabs, where going back a version would erase the
  other tab's work. The page asks before it replaces a story.
