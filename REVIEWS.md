# Reviews

## 2027-01-09, at 92d07b1

One small bug was found, and none in the entry numbers.

### What was tried

All of it was on the built page, in Chromium.

- 1,050 drawn stories, 455 of them with entry numbers, against a separate model of README.md's rules.
  The candidates, their points on the page and in the notes, the spellings, the rivals, the "Rule
  out" buttons and the outlook all matched.
- Odd entry numbers, ages and years, typing in the middle of a field, and accents by a dead key.
- Double clicks, Undo, canceling a replacement, changing a relation, editing equivalences, two tabs,
  an old save, storage that's full or blocked, and a phone's width. Nothing was lost without a warning.
- Fifteen heavy stories with five relatives. The slowest keystroke took about 0.4 seconds.

### Bugs

1. **A no-break space in a name turns "Close" into "Conflicts", with no warning.** It can come with a
   name that's pasted from a web page or a document.
   - Input: start blank, and give the ancestor "Sukhia Devi", with U+00A0 as the space.
   - Right answer: that for an ordinary space, which is "12 groups fit about equally well". The two
     texts look the same, and README.md says that names are close "if one is a word of the other".
   - What it did: "No group in these registers fits.", with nothing under the field. In the opening
     sample, "Sookhia" becomes "Conflicts. No equivalence joins these.", and X2212 and X2821 are no
     longer candidates. U+202F does the same there.

### For the owner to decide

These keep to README.md, or it's silent on them, but they could mislead a user. Each starts from a
blank story.

1. **A relative's number can't vouch without a name.** Ancestor Lakhan, male, 32, with a brother
   "1517" and nothing else, gets "No group in these registers fits.", though X1517 says "Brother of
   X1516". Name him Sinnatambi, and X1516 is A. Should a number count as a name that agrees?
2. **"No group" doesn't say when a number is the cause.** Ancestor "2534" with a brother "2818", who's
   on another ship, or with a brother "2534", gets only the usual advice, and neither field is
   marked. So does a blank ancestor with a wife "2535", where no group scores above 0.
3. **The outlook can single out A when another group with that ancestor ties.** Ancestor "1337", with
   a brother and a son, has X1334 and X1332, 5 points, and "A has the number that you gave". With
   X1332 as the brother and no son it's 5 points too, and has no conflict. That isn't mentioned,
   since only a free entry can be a rival.
4. **A husband isn't checked against the ancestor's sex, or for his age.** Ancestor "1305", a man of
   30, with a husband, gets X1308, a boy of 7, with three agreements and no conflict.
5. **A remembered father isn't compared with a brother's entry.** Ancestor "2212", whose father is
   given as Budhu, with a brother Ramdin, gets X2213, the son of "Mungul". That's "Not counted", and
   there's no "Family line", since the clerk left her own father blank.
6. **Without a father in the story, remarks about two households don't conflict.** Ancestor "1307",
   "Daughter of X1305", with a mother "1304", "Wife of X1303", conflicts only in the district.
7. **Only a space parts the words of a name.** "Sukhia-Devi" and "Sukhia/Sookhia" each get "No group",
   with no warning.
8. **The notes don't say that a father was passed over.** In the ticket's case 7, the page says that
   an entry could be his. The notes say just "Father: no entry found on this voyage".
9. **"born ?-1850" is read as just 1850,** though "1850-?" is 1850 or later. The field shows the reading.

## 2027-01-09, a second review, at 948c5ee

Two small bugs were found, both in reading ages and years. The code hasn't changed since the review
above, so its bug and its questions still stand.

### What was tried

All of it was on the built page, in Chromium, and mostly where the review above didn't look.

- About 70 ways to write an age or a year, and 36 pairs of names.
- Odd spellings in the equivalences, such as lists, repeats and other scripts, and leaving one half
  typed. Markup, control characters and half an emoji in a name, before and after a reload.
- All 1,007 entries of the registers, sorted and paged five ways, with none lost and no number used
  twice. The search box, the timeline, and "See in the register" at three widths.
- A held Enter key, canceling by keyboard, going Back after another tab's edit, and damaged saves.
- 3,000 random clicks and edits, with 30 reloads. Nothing crashed. Whenever a candidate was open, its
  tally matched its verdicts, its entries were distinct, on the ship that it named and as the
  register has them.

### Bugs

1. **"In or after 1877" and "in or before 1872" leave out the year that they name.** Birth years do
   too: "born in or before 1850" is "Born 1849 or earlier".
   - Input: start blank, with the ancestor Sukhia and the year of arrival "in or after 1877".
   - Right answer: that for "from 1877", which means the same, or else "Not searched". With "from
     1877", A and B are X2817 and X2821, who both came in 1877.
   - What it did: the field says "1878 or later", and isn't marked. X2817 falls to D, and X2821 isn't
     shown. In the opening sample, "in or before 1872" gives "1872 is 1 year outside the remembered
     range". With a leeway of 0 that's a conflict, and "in or after 1872" then takes A from X2534.
2. **A birth year and an age together are read as a range of birth years,** if the age is more than
   the year's last two digits. The field is labeled "Age then, or birth year", so a family that knows
   both may give both.
   - Input: start blank, with the ancestor Tetri and the age "born 1820, aged 30".
   - Right answer: "Not searched", as "born 1850, aged 22" gets, or a search by what was said. X1004
     was 20, and born in 1830 or 1831, so she conflicts with "born 1820" and with "aged 30".
   - What it did: the field says "Born 1820–1830", and isn't marked. X1004 is A, and her age "Agrees".
     "1832, 40 years old" is likewise "Born 1832–1840".

### For the owner to decide

1. **The notes don't say what the user changed.** After "Treat as the same", they say just "written
   “Sookhia”, remembered “Lakhia”. Agrees.", even in a later story. Rule out X2534 in the opening
   sample, and they say "A fits better than the others", with no word of her. A relative who's sent
   the file can't tell. An age that wasn't searched is left out too.
2. **The ancestor's "Father's name" isn't compared with the father's own entry.** Start blank, with
   Murugan, whose father's name is Ramaswami, and add a father with nothing entered. B is X3018 with
   a father named "Govinden", and has five agreements and no conflict, since the clerk left the boy's
   father blank. This is like question 5 above.
3. **A written name of two words isn't found inside a longer one.** "Ram Dhin Singh" conflicts with
   the clerk's "Ram Dhin", and alone gets "No group". "Ramdhin Singh" is close, and gets 9 groups.
4. **The suggested question can ask for what was given.** Sukhia, whose father is Gopal, with an
   unnamed brother, is asked for "the brother's father's name". In the opening sample, answering
   "unknown" leaves the same question there, so no other is offered.
5. **A save that can't be read opens as the sample, with no notice.** It's kept in storage, but the
   page has no way to get it back. This was seen only by damaging the save by hand.
6. **Four letters on one ship hide its neighbors on the timeline.** In a window 940 or 1,100 pixels
   wide, with only the year 1872 entered, "A B C D" covers the ships of 1870 and 1874.
