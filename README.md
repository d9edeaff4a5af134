# Searching for an Arrival

A web page for descendants of indentured workers in Mauritius. Enter what a family remembers of an
ancestor and the relatives who came with them, and it looks for people who fit together on one
voyage. It shows up to four candidate groups, with each agreement and conflict beside the entry as
the clerk wrote it. **The registers are invented:** 24 "Paper" ships and about 1,000 people.

- **The family's story** opens on a sample. Change any field, or start blank. Ages and years can be
  loose, as in "young", "about 20", "1850–55" or "before 1880". Any traveler can be given an entry
  number.
- **Spellings and ages** edits the equivalences, such as u = oo = ou, and the leeway in years.
- **Candidates** suggests a question that would tell the best two apart. You can rule out an entry,
  treat two spellings as one name, or save the candidates as text.
- **The registers** lists every entry, and **How it works** gives the points for each clue.

There's no server. The story and the equivalences are kept in the browser.

    stet run --watch    # serves the page, and needs Node 22.15 or later
    stet test           # some of the tests need Chromium
    stet prove

It's written in Stet, whose pages are experimental. It has only been tried in Chromium.

## The owner's rulings, and their limits

- **A traveler with an entry number has that entry in every candidate,** however badly it scores, and
  even under another name. No other entry can be theirs, fit about as well, or vouch as them. The
  number earns no points, the entry's clues count as usual, and the others are chosen by the rulings
  below. The page and the notes say "Chosen by the number that you gave." under it, and it has no
  "Rule out" button. If it was already ruled out for them, no group fits until it's put back.
- **The ancestor's number is enough to search by,** since the group then needn't score above 0. The
  outlook says "A has the number that you gave" in place of "Only A fits". A relative's number does
  neither.
- **A number is typed as "X2818", "x2818" or "2818",** with any spaces around it. Any other text but
  the twelve phrases, or a number that's in no register, is marked "Not searched. No entry has that
  number.", and is searched as a blank.
- **"No group" says when entry numbers are the cause.** In place of the usual advice, it gives one
  example of the first of these that applies: two travelers have one number, two numbers are on
  different ships, or a number's entry is ruled out for that traveler. If none does but a number was
  searched, it keeps the usual advice, and also suggests clearing the number.
- **Relatives are compared with the father or the husband,** as well as with the ancestor. The mother,
  brothers and sisters are compared with the father, and sons and daughters with the husband. A pair
  gets the "Family line", "Age gap" and "Clerk's remark" that it would if the relative were the
  ancestor, and they count once, in the relative's score. Nobody is compared with a man who's missing
  from the group, or with either of two fathers or two husbands. **No other pairs are compared:** not
  two brothers, a child with the mother or the wife, or a companion with anyone but the ancestor. So
  without the father or the husband, a group can still mix households.
- **Each ancestor's group is the one with the most points,** and of equals the one that finds most
  relatives. Each relative without a number has to score 0 or more, which for the father or the
  husband is by his own fields and his clues with the ancestor. He's left missing if every entry for
  him would lower the group's points, or would keep them and find fewer relatives.
- **Another father or husband may bring other relatives.** If anyone in the story is compared with
  him, a free entry fits about as well when it could be his, and the best group that gives it to him
  is within 4 points. That goes for a man who was left missing too. Anyone else's rivals go by their
  whole score, with the rest of the group as it is.
- **Another man's child is a conflict.** Where a child is compared with their father, "Son of" or
  "Daughter of" a third entry that's written as male makes their "Clerk's remark" conflict, once, and
  is quoted. An ancestor counts as the father of a son or daughter only if written as male.
- **"Shared district"** compares each relative's district with the ancestor's, as names are compared,
  for +2, +1 or −2. For a husband, wife or companion, a conflict isn't counted or shown.
- **Someone else's wife or husband is a conflict.** If the story has a husband or a wife, and either
  of the couple's entries says "Wife of" or "Husband of" a third entry, their "Clerk's remark"
  conflicts. The same goes for the mother and the father. It counts once, and quotes the remark, but
  not if no entry is found for the spouse. Apart from this and another man's child, remarks about a
  third person count for nothing.
- **An ancestor may have gone by another name.** An entry that isn't ruled out is tried as the
  ancestor unless its name conflicts and its own fields score below 0. Even then it's tried if no
  other field conflicts, and another entry on its voyage vouches for it as one of the relatives. That
  entry's name has to agree with the relative's, its "Family line" or "Clerk's remark" with the first
  has to agree, and it has to score 0 or more as them and not be ruled out. That score has every clue
  with the ancestor, and none with the father or the husband. Close isn't enough, and nor is a shared
  district. The group is then chosen as any other, so it needn't include the entry that vouched, and
  the name is shown as a conflict. A blank can't vouch, so such a family still isn't found if the
  relative's name is blank, or neither tie is written. Nor can a companion, whose ties of those kinds
  never agree.
- **A missing relative costs nothing, but you're told.** If A lacks anyone, a sentence such as "A has
  no entry for the father or the second brother." follows the outlook, on the page and in the notes.
  A can still be said to fit best. B, C and D show who's missing only in their own cards and findings.
- **The notes say what you changed.** After the outlook and any line on whom A lacks, each traveler
  with entries ruled out has a line such as "Ruled out as the ancestor: X2212, X2534.", in the story's
  order, with the numbers rising. Then comes a line such as "Treated as the same: “Lakhia”,
  “Sookhia”." for each equivalence that's on, joins two or more spellings, and doesn't have just the
  spellings of a usual one. Those keep the page's order, and the spellings as they were typed. There's
  no line for the leeway, for doubled letters, or for a usual equivalence that's off or removed.
- **A remembered "Father's name" is compared only with that traveler's own entry,** and not with the
  entry that's found for the father, a brother or a sister.
- **A spouse isn't checked against the ancestor's sex, or for being old enough to marry.**
- **Twelve phrases mean a blank** in a name, father's name, district or entry number: "unknown", "not
  known", "don't know", "none", "n/a", "not sure", "unsure", "no idea", "inconnu", "inconnue", "je ne
  sais pas" and "pa kone". The phrase has to be the whole field, ignoring case, accents and whatever
  else isn't a letter from A to Z. The field then says "Taken as a blank.", and isn't marked as a
  mistake. Other words, such as "forgotten" or "not sure, Ramdin", are searched as names.
- **Only the letters A to Z are searched,** so "सुखिया Devi" is searched as "Devi", with a warning under
  the field. Accents, digits and punctuation don't bring it up. A field with none of those letters is
  marked "Not searched" instead.
- **Every kind of space parts a name's words,** even a no-break or a zero-width one. A hyphen or a
  slash doesn't part a name's words, so "Sukhia-Devi" isn't close to "Sookhia".
- **An age or a year with a point or a comma between two digits isn't searched,** and is marked so.
  That goes for "18,19" as well as "1.5", but "18, 19" is 18 to 19.
- **"In or after" and "in or before" include the year or decade that they name,** for arrivals and
  births alike. "After" and "before" alone leave it out.
- **A year and then a two-digit number are a range** only if just a dash, "to", "or" or "and" is
  between them, and no word follows. Any other such text, as in "born 1820, aged 30" or "1832, 40", is
  marked "Not searched".

## The rules, and how each is checked

The proofs run from the saved story, through the search, to the results and the saved notes. In what
follows:

- The search **finds** groups, and the best four are the **candidates**. So a group can be found and
  not shown.
- An entry is **free** if nobody in the group has it. A **rival** is a free entry that's said to fit
  about as well as a relative's.
- A group is **allowed** if it keeps to the entry numbers, gives nobody an entry that's ruled out for
  them, and each relative without a number is missing or scores 0 or more.

These gaps apply to every rule:

- **The page itself is only tested:** putting what's typed into the story, saving it, and drawing the
  results.
- **Whether a clue agrees, is close or conflicts is only tested,** apart from what's said below of
  blanks and remarks. So is reading an age or a year. Comparing names and choosing the group are also
  tested against slow models.
- **Most wording is only tested,** including the caution, the reasons and each card's tally. So is the
  sentence that names the five best rivals and counts the rest, and the advice when no group fits,
  which is checked against the search on drawn stories.
- **The proofs don't rule out a crash.** A test of drawn stories looks for one.
- **The weights are a judgment,** and haven't been tried on real records.

| Rule | Proved | Only tested |
|-|-|-|
| One entry never stands for two relatives | The travelers in a candidate have entries with different numbers, and no rival is one of theirs. | That no number is used on two voyages. Within a voyage, that's checked whenever one is made. |
| People who traveled together share a voyage | Every entry in a candidate, and every rival, is in the register of its voyage. | That the page names that ship, and shows a relative who's only on another as not found. |
| A blank never counts against a candidate | A candidate's points are just the sum of its clues. A blank field, year or port adds 0, and so does a missing relative. Rubbing out a field or a remark never makes a conflict, or takes points from a clue that isn't about it. An entry scores below 0 only if it has a conflict. | That empty text, the twelve phrases and text which can't be read are taken as blanks. |
| Original spellings are shown unchanged | The results have each traveler's name, father's name, sex, age and district just as their entry has them. The notes quote those under the entry's number. | That remarks, and sentences which quote a name, have them unchanged. That no style changes their case, and that a browser is told not to translate them, except in the label of the × that removes a spelling. |
| Every conflict that costs points is shown | The results and the notes have the verdict on every clue that's scored, including those with the father or the husband. | Only the gaps above. |
| A traveler whose number was given has that entry | Text is read as a number just when it's an entry's number, written as "X2818", "x2818" or "2818" with any spaces around it. That traveler has that entry in every candidate, and no rival. Its clues count as usual, and the number adds nothing. The notes mark it as chosen by its number. | That it has no "Rule out" button. The field's messages, and the outlook's "A has the number that you gave". That stories without numbers get the answers that they did, and that one which was saved earlier still opens. |
| The notes say what you changed | A line names each entry that's ruled out, and for whom. Another quotes each spelling of any equivalence of yours that's on and joins two or more. | Telling your equivalences from the usual ones, and counting their spellings. Where those lines come, their order, and that they name nothing else. |
| No match is presented as proven | The outlook says that several groups fit about equally well if the search finds another within 4 points of A, or one of A's relatives has a rival. Otherwise it says that A could still be another family. The notes have that line, and a caution for each candidate. | That nothing else announces a match: the candidates and the notes may use only the words in report/wording.tests, and two results are read back in full. |

It's also proved that:

- **The search finds the best allowed group for each entry that can be tried as the ancestor,** if
  that group scores above 0 or the ancestor has a number. It finds no other ancestor, and none twice.
  No allowed group with the same ancestor scores more, or as much with more relatives.
- **The candidates are the four groups found with the most points,** in order. Each traveler is
  compared with what the story says about them.
- **Blanks don't hide an ancestor.** In a story without numbers, an entry is found if one of its fields
  agrees, and neither it nor its voyage has a conflict. If the ancestor's name is blank, in the story
  or in the entry, its best group is found whenever that scores above 0. Neither holds for an entry
  that's ruled out, or if the ancestor has another number.
- **The order of the relatives changes no points.** Of groups that tie, it can decide which is shown.
- **A relative is missing only if every free entry is ruled out for them or scores below 0.** A father
  or a husband whom others are compared with may also be missing for their sake.
- **The notes name everyone whom A lacks,** on the line after the outlook. That they name nobody else,
  and their order, are only tested.
- **A relative's rivals are just the free entries within 4 points of theirs,** leaving out any that's
  ruled out or scores below 0. For a father or a husband whom others are compared with, they're the
  free entries that he has in some allowed group within 4 points. An entry that another relative has
  is never a rival, so the outlook can single out A though moving that entry would score as much.
- **A clerk's remark conflicts in just three cases:** it relates two entries in a way that the story
  doesn't allow, it marries one of a couple to a third entry, or it gives a father's child to a third
  entry that's written as male. An ancestor counts as a father only if written as male. Spotting a
  remark of the first kind is only tested, and so is that the search uses this verdict.
- **Removing a relative loses nobody else,** and does nothing if another tab has changed them. That
  the page removes the one that it asked about is only tested.

## Where the brief was silent

- Everyone in a story is taken to have traveled together. There can be five relatives.
- A blank scores nothing, so an entry that agrees in that field still ranks above it. A group is
  listed only if its points add up to more than 0, or the ancestor has a number.
- No group fits if two travelers have one number, or their numbers are on different voyages. An entry
  that's one relative's by its number can't vouch as another.
- "X 2818" and "02818" aren't searched. "2818, not sure" is taken as a blank, since a phrase ignores
  digits.
- Each ancestor gives one candidate. Other entries for a relative are named beside it, and two
  relatives changing places isn't counted as another group.
- If the father or the husband is missing though a free entry could be his, the page says so.
- A conflict in the port or the year takes points off, but doesn't exclude a voyage.
- Names are compared by their letters from A to Z, ignoring case, accents and spaces. Equivalences
  don't chain. Names are close if they're one more letter apart and have at least four, or if one
  agrees with a word of the other, or with several neighboring words of it, taken together in order.
- Two equivalences have the same spellings if they differ only in order, case, accents, repeats or
  what isn't a letter, so "W" and "v" get no line in the notes. A usual one that has lost a spelling,
  and still joins two, gets a line.
- In the age field, a year is always one of birth, even in "an old man in 1870". The field shows that.
- "Young" is 15 to 25, and "about" adds two years on each side. "The 1800s" is the whole century,
  "from 1870" and "1870–" have no end, and "born in the 50s" isn't searched, since it has no century.

## The code

In site/src, rules/ has the comparisons and the search, report/ puts their results into words, and
archive/ invents the registers. None of those has state or views. research.stet, allowances.stet and
browsing.stet have the state, and views/ draws it. rules/clues.stet says what a group ought to score,
and is kept apart from the search that's proved to agree with it. rules/family.stet tries each line
for the father and the husband, beside anyone who has a number, and rules/seating.stet then seats the
rest. The proofs/ folders have the lemmas. With a blank ancestor and five unnamed relatives, the
slowest keystroke that was measured took about 0.4 seconds. With thirty words in each of six
travelers' names, fathers' names and districts, it took about 0.7.

The tables, tabs, chips, questions, toasts, tooltips and icons are Stet's own parts. Four that might
have fitted were left:

- widgets/range_slider, since a range of years has to be able to be blank or open at one end.
- extra/diff_view, since it marks up changed text, and a clerk's spelling has to be shown untouched.
- extra/panes, since the form needs only one width, and goes above the results on a phone.
- extra/undo, since the story is shared between tabs, where going back a version would erase the
  other tab's work. The page asks before it replaces a story.
