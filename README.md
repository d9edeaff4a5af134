# Searching for an Arrival

This is a web page for descendants of indentured workers in Mauritius. You enter what your family
remembers of an ancestor and the relatives who came with them, and it looks for people who fit
together on one voyage. It shows up to four candidate groups, with each agreement and conflict beside
the entry as the clerk wrote it. **The registers are invented.** They have 24 "Paper" ships and about
1,000 people.

There's no server, and your story and spellings are kept in the browser. The page is written in Stet,
whose pages are experimental, and it has only been tried in Chromium.

## Start it, and do a search

    stet run --watch    # serves http://127.0.0.1:8080, and needs Node 22.15 or later
    stet test           # runs the tests, some of which need Chromium
    stet prove          # proves the claims

The page opens on a sample story. To search for one of your own:

1. Press **Start blank**.
2. Give the ancestor the name `Sukhia` and the age `young`.
3. Press **Add someone who traveled with them**, and choose "brother". Give him the name `Ramdin` and
   the age `about 16`.
4. Give the year of arrival as `1870s`.

The results change as you type, and now say:

> A and B fit about equally well.
>
> Does anyone remember the ancestor’s father’s name? It’s “Boodhoo” in A, and “Gopaul” in B.

| | Ship | Ancestor | Brother | Tally |
|-|-|-|-|-|
| A | Paper Heron 1872 | Sookhia X2534 | Ramdeen X2535 | 8 agreements, 1 conflict |
| B | Paper Lotus 1877 | Soukia X2817 | Ram Dhin X2818 | 8 agreements |
| C | Paper Lotus 1877 | Sookhia X2821 | Ram Dhin X2818 | 6 agreements, 1 close, 1 conflict |
| D | Paper Monsoon 1868 | Sukhiya X2212 | Ramdhun X2213 | 4 agreements, 3 close |

A's conflict is that Ramdeen was 25. Answer the question by giving the ancestor's father's name as
`Gopal`. Soukia then becomes A, and the page says "A fits better than the others, but it could still
be another family."

You can also rule out an entry, treat two spellings as one name, or save the candidates as notes.
**Spellings and ages** edits the equivalences, such as u = oo = ou, and the leeway in years. **The
registers** lists every entry, and **How it works** gives the points for each clue.

## What's proved, and what's only tested

The proofs run from the saved story, through the search, to the results and the notes. Each subject
below says what they cover, and anything else is only tested. These gaps apply to every rule:

- The page itself is only tested. That includes putting what's typed into the story, saving it and
  drawing the results.
- Whether a clue agrees, is close or conflicts is only tested, apart from what's said of blanks and
  remarks. So is most wording. Comparing names and choosing the group are tested against slow models.
- The proofs don't rule out a crash, so a test of drawn stories looks for one.
- The points are a judgment, and haven't been tried on real records.

## The rules that must always hold

| Rule | What's proved | What's only tested |
|-|-|-|
| One entry never stands for two relatives. | A candidate's travelers have entries with different numbers, and none of those is suggested for another of them. | No number is used on two voyages. Within a voyage, that's checked whenever one is made. |
| People who traveled together share a voyage. | Every entry in a candidate, or suggested in its place, is in the register of its voyage. | The page names that ship, and shows a relative who's only on another as not found. |
| A blank never counts against a candidate. | A candidate's points are just the sum of its clues, and a blank field, year or port adds 0. Rubbing out a field or a remark never makes a conflict, or takes points from a clue that isn't about it. An entry scores below 0 only if it has a conflict. | Empty text, a phrase such as "unknown" and text that can't be read are taken as blanks. |
| Original spellings are shown unchanged. | The results and the notes have each traveler's name, father's name, sex, age and district just as their entry has them. | Remarks and quoted names are unchanged, and no style changes their case. A browser is told not to translate them, except in the label of the × that removes a spelling. |
| Every conflict that costs points is shown. | The results and the notes have the verdict on every clue that's scored. | The page draws each verdict. |
| No match is presented as proven. | The outlook above the candidates says either that several groups fit about equally well, or that A could still be another family. The notes have that line, and a caution for each candidate. | Nothing else announces a match, since the results may use only the words in report/wording.tests. |

## The other rules

### The story and its names

- A story has an ancestor and up to five relatives, who are all taken to have traveled together.
- Names and districts are compared by their letters from A to Z, ignoring case, accents and spaces.
  Other letters bring a warning, so "सुखिया Devi" is searched as "Devi". A field with none from A to Z
  is marked "Not searched".
- Two names agree if the equivalences, which don't chain, turn one into the other. They're close if
  they're one more letter apart and have at least four, or if one agrees with a word or a run of
  neighboring words of the other. Any kind of space parts words, but a hyphen or a slash doesn't.
- Twelve phrases mean a blank in a name, a district or an entry number: "unknown", "not known",
  "don't know", "none", "n/a", "not sure", "unsure", "no idea", "inconnu", "inconnue", "je ne sais
  pas" and "pa kone". The phrase has to be all of the field's letters from A to Z, so "2818, not sure"
  is a blank, and "not sure, Ramdin" is a name. The field then says "Taken as a blank.", and isn't
  marked as a mistake.

It's proved that each traveler is compared with what the story says about them. It's also proved that
removing a relative loses nobody else, and does nothing if another tab has changed them. That the page
removes the one that it asked about is only tested.

### Ages and years

- Each field shows how it was read, or is marked "Not searched". In the age field, a year is always
  one of birth, even in "an old man in 1870".
- "Young" is 15 to 25, "about" adds two years on each side, and "the 1800s" is the whole century.
- "From 1870" and "1870–" have no end. "After" and "before" leave out the year or decade that they
  name, while "in or after" and "in or before" include it.
- A year and then a two-digit number are a range only if just a dash, "to", "or" or "and" is between
  them, and no word follows. So "1850–55" is searched, and "born 1820, aged 30" isn't.
- A point or a comma between two digits isn't searched, as in "1.5" or "18,19", though "18, 19" is 18
  to 19. Nor is a birth with no century, as in "born in the 50s".

All of this is only tested.

### The clues

- Each traveler is compared with their own entry, and each relative's entry with the ancestor's. An
  agreement adds points, so it ranks above a blank. A conflict in the port or the year takes points
  off, but doesn't exclude a voyage.
- The mother, brothers and sisters are also compared with the father, and sons and daughters with the
  husband. He's then called their **head**. Such a pair gets the "Family line", "Age gap" and "Clerk's
  remark" that it would if the relative were the ancestor, and they count in the relative's score.
  Nobody is compared with a head who's missing, or with either of two fathers or two husbands.
- "Shared district" compares a relative's district with the ancestor's. For a husband, a wife or a
  companion, a conflict isn't counted or shown.
- A clerk's remark conflicts in three cases, and then it counts once and is quoted. It may relate the
  two entries in a way that the story doesn't allow. It may marry one of a couple, including the mother
  and the father, to a third entry. Or it may give a father's child to a third entry that's written as
  male, where the ancestor counts as a father only if written as male too. Other remarks about a third
  person count for nothing.

It's proved that a remark conflicts in just those cases. Spotting a remark of the first kind is only
tested, and so is that the search uses this verdict.

### Choosing the groups

- An entry that isn't ruled out is tried as the ancestor, unless its name conflicts and its own fields
  score below 0.
- Even then it's tried if no other field conflicts, and another entry on its voyage **vouches** for it
  as a relative. That entry's name has to agree with the relative's, and so does its "Family line" or
  "Clerk's remark" with the first. It mustn't be ruled out, and has to score 0 or more before it's
  compared with any head. Close isn't enough, so a blank or a companion can't vouch. The group needn't
  include the entry that vouched.
- Each ancestor gets one group, which has the most points, and of equals finds the most relatives. Each
  relative in it has to score 0 or more, and not be ruled out. The order of the relatives changes no
  points, but it can decide a tie.
- A missing relative costs nothing. One is missing only if every entry that's left is ruled out for
  them or scores below 0. A head is also left missing if every entry for him would lower the group's
  points, or would keep them and find fewer relatives.
- The candidates are the four groups with the most points, of those that score above 0.

These rules are proved, given the verdict on each clue. It's also proved that blanks hide no ancestor.
In a story without numbers, an entry that isn't ruled out gets a group if one of its fields agrees, and
neither it nor its voyage has a conflict. If the ancestor's name is blank on either side, the entry
gets its best group whenever that scores above 0. Such a group may still not be among the four.

### Entry numbers

- A number is typed as "X2818", "x2818" or "2818", with any spaces around it. Other text, such as
  "X 2818", "02818" or a number that no entry has, is marked "Not searched", and is searched as a blank.
- A number overrides the rules for choosing. That traveler has that entry in every candidate, however
  badly it scores, and even under another name. No other entry can be suggested for them or vouch as
  them, and theirs can't vouch as anyone else. The number earns no points, and the entry's clues count
  as usual.
- The entry is marked "Chosen by the number that you gave.", and has no "Rule out" button.
- The ancestor's number is enough to search by, since the group then needn't score above 0. The outlook
  says "A has the number that you gave" in place of "Only A fits". A relative's number does neither.
- No group fits if two travelers have one number, if two numbers are on different ships, or if a
  number's entry is ruled out for that traveler. The page then gives an example of the first of those
  that applies, in place of its usual advice. If no group fits for another reason, it also suggests
  clearing the numbers.

It's proved which text is read as a number, what a number does to the search, and that the notes mark
the entry. The button, the messages and the advice are only tested.

### The outlook and the notes

- A relative's **rivals** are the entries that nobody in the group has, that could be theirs, and that
  would cost 4 points at most. The rest of the group stays as it is, except that another head may bring
  other relatives, even where he's missing. The five best rivals are named, and the rest are counted.
- Several groups are said to fit about equally well if another is within 4 points of A, or if one of
  A's relatives has a rival.
- If A lacks anyone, a sentence such as "A has no entry for the father or the second brother." follows
  the outlook. A can still be said to fit best. The page says so if a missing head could have had an
  entry.
- In the notes, a line such as "Ruled out as the ancestor: X2212, X2534." then follows for each
  traveler with entries ruled out, in the story's order and with the numbers rising.
- After those, a line such as "Treated as the same: “Lakhia”, “Sookhia”." quotes each equivalence
  that's on, joins two or more spellings, and isn't a usual one. They keep the page's order, and the
  spellings as they were typed. A usual one is still usual if it differs only in order, case, accents,
  repeats or what isn't a letter, but not if it has lost a spelling.

It's proved which entries are rivals, and when groups are said to fit about equally well. It's also
proved that the notes name everyone whom A lacks, every entry that's ruled out and every equivalence
of yours that's in use. That they name nothing else is only tested, as are their order and telling
your equivalences from the usual ones.

## Limits

- No pairs are compared but those above, so without a head, a group can mix households. A remembered
  "Father's name" is compared only with that traveler's own entry.
- A spouse isn't checked against the ancestor's sex, or for being old enough to marry.
- An entry that another relative has is never a rival, and two relatives changing places isn't another
  group. So the outlook can single out A though moving an entry would score as much.
- "born ?-1850" is read as just 1850.
- The notes don't say that a father was passed over, or give an age that wasn't searched. Nor do they
  mention the leeway, doubled letters, or a usual equivalence that's off or removed.
- The suggested question can ask for something that was already given.
- A save that can't be read opens as the sample, with no notice.
- Several letters on one ship can hide its neighbors on the timeline.
- A keystroke has taken up to 0.4 seconds with five unnamed relatives, and 0.7 with thirty words in
  every name.

## The code

The code is in site/src. research.stet, allowances.stet and browsing.stet have the state, and views/
draws it. The other three folders have no state or views:

- **archive/** invents the registers and the sample stories.
- **rules/** has the comparisons and the search.
  - story.stet reads what was typed, with names.stet and years.stet, and query.stet holds that. The
    forms of an age are listed in `read_age`, and their small words in account.stet.
  - evidence.stet gives the verdict on each clue, and likeness.stet compares names.
  - search.stet tries each entry as the ancestor, and group.stet finds its best group, with
    numbers.stet, vouching.stet and the scores in tables.stet.
  - family.stet seats the heads and anyone who has a number, and seating.stet then seats the rest.
- **report/** puts the results into words. report.stet builds the candidates, notes.stet writes the
  notes, and hints.stet has what each field says about its text.

rules/clues.stet says what a group ought to score, and report/specs.stet what a report ought to show.
Both are kept apart from the code that's proved to agree with them. rules/blanks.stet and order.stet
have the proofs about blanks and order, and the proofs/ folders have the lemmas.

A .tests file is named for its module or its subject. The tests share rules/fixtures.tests,
report/wording.tests and the files that have "helpers" in their names.

The tables, tabs, chips, questions, toasts, tooltips and icons are Stet's own parts. Four that might
have fitted were left:

- widgets/range_slider doesn't fit, since a range of years may be blank or open at one end.
- extra/diff_view marks up changed text, and a clerk's spelling has to be shown untouched.
- extra/panes isn't needed, since the form has one width, and goes above the results on a phone.
- extra/undo would erase another tab's work, since tabs share the story. The page asks before it
  replaces a story.
