# Reviews

## 2027-01-09, at 92d07b1

One small bug was found, and none in the entry numbers.

### What was tried

All of it was on the built page, in Chromium.

- 1,050 drawn stories, 455 of them with entry numbers, against a separate model of README.md's rules.
  The candidates, their points on the page and in the notes, the spellings, the rivals, the "Rule
  out" buttons and the outlook all matched.
- Odd entry numbers, ages and years, typing in the middle of a field, and accents by a dead key.
- Double clicks, Undo, canceling a replacement, changing a relation, editing equivalences, two tabs,
  an old save, storage that's full or blocked, and a phone's width. Nothing was lost without a warning.
- Fifteen heavy stories with five relatives. The slowest keystroke took about 0.4 seconds.

### Bugs

1. **A no-break space in a name turns "Close" into "Conflicts", with no warning.** It can come with a
   name that's pasted from a web page or a document.
   - Input: start blank, and give the ancestor "Sukhia Devi", with U+00A0 as the space.
   - Right answer: that for an ordinary space, which is "12 groups fit about equally well". The two
     texts look the same, and README.md says that names are close "if one is a word of the other".
   - What it did: "No group in these registers fits.", with nothing under the field. In the opening
     sample, "Sookhia" becomes "Conflicts. No equivalence joins these.", and X2212 and X2821 are no
     longer candidates. U+202F does the same there.

### For the owner to decide

These keep to README.md, or it's silent on them, but they could mislead a user. Each starts from a
blank story.

1. **A relative's number can't vouch without a name.** Ancestor Lakhan, male, 32, with a brother
   "1517" and nothing else, gets "No group in these registers fits.", though X1517 says "Brother of
   X1516". Name him Sinnatambi, and X1516 is A. Should a number count as a name that agrees?
2. **"No group" doesn't say when a number is the cause.** Ancestor "2534" with a brother "2818", who's
   on another ship, or with a brother "2534", gets only the usual advice, and neither field is
   marked. So does a blank ancestor with a wife "2535", where no group scores above 0.
3. **The outlook can single out A when another group with that ancestor ties.** Ancestor "1337", with
   a brother and a son, has X1334 and X1332, 5 points, and "A has the number that you gave". With
   X1332 as the brother and no son it's 5 points too, and has no conflict. That isn't mentioned,
   since only a free entry can be a rival.
4. **A husband isn't checked against the ancestor's sex, or for his age.** Ancestor "1305", a man of
   30, with a husband, gets X1308, a boy of 7, with three agreements and no conflict.
5. **A remembered father isn't compared with a brother's entry.** Ancestor "2212", whose father is
   given as Budhu, with a brother Ramdin, gets X2213, the son of "Mungul". That's "Not counted", and
   there's no "Family line", since the clerk left her own father blank.
6. **Without a father in the story, remarks about two households don't conflict.** Ancestor "1307",
   "Daughter of X1305", with a mother "1304", "Wife of X1303", conflicts only in the district.
7. **Only a space parts the words of a name.** "Sukhia-Devi" and "Sukhia/Sookhia" each get "No group",
   with no warning.
8. **The notes don't say that a father was passed over.** In the ticket's case 7, the page says that
   an entry could be his. The notes say just "Father: no entry found on this voyage".
9. **"born ?-1850" is read as just 1850,** though "1850-?" is 1850 or later. The field shows the reading.
