# The Class Photograph

This page is for a novelist who needs a cast to write about. You invent a school class, keep the faces
that you like, and then slide through the years to see the same people at every reunion, from seven to
eighty. It's made of HTML and SVG, has no server, and is written in Stet.

## Getting started

    stet run --watch    # serves the page at http://127.0.0.1:8080

A new visitor meets the first class, which is 24 pupils of Larkfield School in 1954. To make it your own:

1. Click **Ambrose Abara** under the photograph. His card opens.
2. Press **Lock**.
3. Press **Reroll 23 unlocked**. Ambrose stays as he was, and everybody else is new.
4. Slide **Age** to 80. The caption now reads "Larkfield School, 2027".
5. Press **Save**, and choose **The photograph at 80, as SVG**. You get class-at-80.svg.

## The rules

### The class

A class has from 4 to 40 pupils, in an order that's called the register. Each is drawn from their own
seed and ranges of features, and ages on a schedule of their own. Clothes, haircuts, glances and pranks
change at each of nine occasions. Moving a range changes the unlocked faces, and hair and eyes tend to
shift with the skin.

No reroll, size, intake or range changes or removes a locked pupil. Typing a name or a note locks that
pupil, and adding or changing a tie locks both of its pupils. Removing a tie unlocks nobody.

The intake is Girls, Mixed or Boys. Going from Girls to Mixed replaces unlocked girls, picked by chance,
until half the class, rounded down, are boys. From Boys it's the other way round. Sliding the size back
before any other change brings back the same pupils, with their ties.

### Names

A name is refused if it's blank, is over 32 characters, has a semicolon or reads as a classmate's. Extra
spaces, marks that don't show and the way that an accent was typed make no difference to how it reads.
While any name has a comma, every caption parts its names with semicolons.

A name is saved on Enter or on leaving the field, and never just because it has become free. Until then
it stays in the field, even if you visit another card, and the card says that it isn't saved. Escape, a
reload or a change to that pupil's saved name drops it.

### Stories

Each pupil has a childhood ("At seven"), a calling ("Later", up to its first comma) and a secret, and
there are 64 of each. Nobody in the first class, and no newcomer, shares one with a classmate, though the
endings of "Later" may repeat. A pupil keeps their story for as long as they stay.

### Ties

Two pupils can be best friends, rivals or married, from one age to another, both included. Any two may
marry, from 18. Nobody has two spouses or two best friends at one age, and the same two can't have ties of
one kind that overlap. If a tie is refused, the reason and the form's buttons are brought into view.

Both cards and the cast list show ties, earliest first. A pupil who's replaced or leaves takes their ties
along, and the page says how many.

### Seating

The tallest go at the back, and each row follows the register. Spouses are a pair, and so are best friends
if neither is married at that age. A pair sits side by side, in the row that suits the mean of their
heights, at the place of whichever is first on the register. Rows keep their sizes, so if they can't hold
every pair, spouses come first, and then whoever's tie began first.

If anyone's eyes or mouth would be hidden, people change seats, within a row if they can. A change is an
exchange of two people, or of a pair with two neighbors, and it has to show another face at once. Changes
that part no pair come first. When no exchange would help, whoever is still hidden is put on books. A note
under the photograph tells what was done, which pairs were parted and why, and whether pairs have upset
the order of height.

### The screens

**Photograph** shows the class at the age on the slider, and the play button runs through the years. Picking
a face or a name brings the top of that pupil's card into view, without moving the page, and faintly marks
whoever is tied to them at that age. L then locks them, R rerolls them and T adds a tie. A card that's
taller than the window scrolls.

**Faces** is a contact sheet, for locking and rerolling quickly. **Album** has all nine photographs, and
can follow one person through them. Under each is the news of the ties that have begun or ended since the
one before. A tie ends in the year of its last age, and that's listed under the next photograph after it,
so one that lasts to 80 never ends.

A swipe that scrolls the page changes nothing, whichever slider it begins on. A tap sets a slider as the
finger lifts, and a drag does once it has clearly gone sideways.

Undo (Ctrl+Z) takes back one step. A drag of a slider is one step, and so is a run of typing or of erasing.

### Saving, opening and printing

Every change is kept in the browser. If that save can't be read, the page says so, and offers each such
text as a download until you dismiss the offer. The next change also puts the text aside in the browser's
storage, as `yearbook.unread`.

**Save** gives the photograph as SVG, the cast list as text or the class as a JSON file, or prints the
album. A printed photograph shrinks just enough to fit one sheet of A4 or Letter with its names and up to
twelve lines of news, and to no less than 30 mm high. With more news it keeps its size, and the news runs on.

**Open** replaces the whole class with a file's, in one step. It asks first if anybody is locked, and again
if another tab locks somebody meanwhile. The file has the same form as the browser's save, so you can mend
a save that couldn't be read, and open it.

A save or a file is refused unless it's a whole class of an allowed size, with nobody twice, different
names of 1 to 32 characters, ranges from 0 to 100, a year of four digits, stories whose lines exist and
ties that keep their rules. Old saves open as the same people in the same seats. So a class that's read
may have no ties or only seeds for its stories, and it keeps any repeated stories, and any names that
couldn't be typed today.

## What is proved, and what is only tested

### The three rules of SPEC.md

These are proved for any class, pairs and age.

1. **Everyone appears exactly once, and the caption lists them in their true order,** a row at a time from
   the back, and each row from left to right.
2. **Nobody's eyes or mouth are hidden.** No point of them is inside the measured outline of somebody
   who's painted later, or outside the frame.
3. **Rerolling one person never changes anyone else's features,** or their name, story, lock or notes. A
   drawing depends only on that person's seed, sex and ranges, the age, and whether they sit or stand.

The proofs are about measurements and lists, and not about pixels. It's only tested that the measurements
hold what's drawn, that no hair, books, padlock, bench or slate covers a face, and that the screen, the
album and a saved SVG paint each person at their proved place, over the right name.

### Also proved

- **Seating.** Those who are in no pair are first seated by height and by the register. If that hides
  nobody, nobody is moved or raised. Anyone who's moved is in the list of exchanges. Somebody is behind a
  taller person only if one of the two is in that list or in a pair, and the photograph records when pairs
  are the reason. Books are used only when no exchange of two seats would help, and never one too many.
  Taking a photograph always comes to an end.
- **Pairs.** The ties that make pairs are the ones given above. The choice of one change of seat parts a
  pair only if every exchange that would help parts one too.
- **The class.** It has from 4 to 40 pupils, and no two have exactly the same name. No reroll, size, intake
  or range touches a locked pupil. Going mixed replaces only unlocked pupils of the one sex, and just
  enough of them. Moving a range changes only that range, and a lock, a name or a note changes only its
  own pupil.
- **Names.** A name is refused exactly when the rule says, except that a pupil may keep a semicolon that
  was saved. The mark between names is a semicolon exactly when some name has a comma.
- **Stories.** No two lines in a list have the same words. Neither the first class nor a newcomer has a
  classmate's childhood, calling or secret.
- **Ties.** Every tie joins two different classmates, and nobody has two spouses or two best friends at
  one age, or marries before 18. A refusal changes nothing. An added or changed tie locks its two pupils,
  and a removed one changes no pupil. Just the ties of those who go are dropped.
- **Files.** A class's file reads back as the same pupils, ties, ranges, intake, school and year, if the
  school's name is within its limit. Open uses only a file that has passed its checks, and only after you
  have said yes or it has found nobody locked.

Each proof is about one call that returns. So coming to an end includes a panic and sets no limit on
time, and no proof says which changes the page asks for. A save or a file is checked each time it's read.

### Only tested

- **Seating.** Pairs are first seated side by side in a row that suits them, changes stay within a row if
  they can, and no pair is parted needlessly over a whole photograph. No row is empty, and the note is true.
- **The class.** A reroll gives a new face, features stay within their ranges, and aging goes one way.
  Tests also cover whom an intake admits, who leaves when the class shrinks, how a name reads, that a line
  of story is always free, and that every allowed tie is accepted.
- **Old saves.** They keep their faces, aging, stories and seats. yearbook.tests pins 900 drawings, 100
  lives and 1,000 stories, and story.tests pins the lines.
- **Captions.** A saved one fits its card, by the widths of Times. Names in Hebrew or Arabic stay in order,
  every caption uses the class's mark between names, and only a row's label reaches the margin.
- **The page.** The cards, the cast list, the album's news, the sliders, Undo, saving, the rest of Open and
  a second tab are all tested in a browser, most of them a simulated one. test/print_album.mjs prints the
  album to PDF, and counts the sheets and the letters.

## Limits

- Stet's pages are experimental. This one has only been tried in Chromium, with emulated touch.
- Saving a name by leaving its field can move the caption. A click on another name then misses, and has to
  be made again.
- In the album, the shortcuts act on whoever is being followed, though no card is showing.
- Undo goes back 200 steps, and is lost on a reload or a change in another tab. With an input method, a
  run of typing takes several steps.
- A name that was saved with a semicolon can read as two in a caption. Only the plain `,` and `;` count,
  and not lookalikes such as `，` or `؛`.
- A face is measured as one box, and an outline as solid all the way down, so somebody can be moved for a
  balloon that's only above their face. A reroll can move other people's seats, and people may pass in
  front of each other for the fifth of a second that they glide there.
- With four pairs in a class of 24, a pair is parted 2.1% of the time. photograph.tests counts 77 of 3,600
  pairs, in 65 of 900 photographs.
- Very long names can run on to another printed sheet, though nothing is left out.
- If two tabs save at the very same moment, one change may be lost, and a browser that's killed can lose
  its last minute. Once the notice of full storage is dismissed, later failures to save aren't announced.
- A file is refused if it's over 16 MB, or if its school's name is over 1,000 characters. The field takes
  40. A file with every tie that the rules allow, some 60,000, takes a few seconds to open, and about ten
  to show in the album.

## The code

    stet prove          # proves the claims
    stet test --scripts # runs the tests, some of which need Chromium
    stet release        # writes the site to site/dist

In the code's comments and the tests' titles, "she" is the novelist.

| In site/src | |
|-|-|
| rules/class.stet, rules/class/ | The class, with a part each for who comes and goes, names and ties |
| rules/seating.stet | The seating. rows.stet gives the first seats, moves.stet chooses a change, and fairness.stet says what's allowed |
| The rest of rules/ | Names, ties, pairs, lines of story, what hides a face, the caption and the frame |
| life/ | Genes, aging, haircuts, clothes, poses and stories, as plain data |
| draw/ | Turns those into curves, and measures them |
| photograph.stet | A class at one age, drawn, seated and captioned |
| layout.stet, scenery.stet | The order of painting, the slate and the caption's rows, for both the screen and a saved file |
| remarks.stet, tie_words.stet | The words for seats and ties |
| yearbook.stet, class_file.stet | What's saved, and the file that it's kept in |
| keepsakes.stet | The saved photograph and the cast list |
| app.stet, ui/ | The views and their state. desk.stet keeps the save, changes.stet says what each control does, history.stet says when a step of Undo ends, and grip.stet tells a scroll from a drag |
| fixtures.tests, readers.tests, ui/helpers.tests | What the tests share. The tests themselves are filed by subject, beside the code |

Of Stet's parts, the page uses the look, icons, tabs, menus, tooltips, shortcuts, the range slider,
zoomable, undo, dialog, toasts and the file button of uploads. A pupil's card isn't a dialog, since a modal
one would stop you from picking the next face. The notice of an unread save isn't a toast, since it has to
stay after its button is pressed. A tie's classmate is picked from a plain select and not a combobox, since
there are 39 at most and a phone's own picker needs no keyboard. There's no table for data_table, and
nothing for panes to resize.
