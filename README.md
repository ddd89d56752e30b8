# The Class Photograph

Invent a class of faces, then slide through the years to see the same people at every reunion, from
seven to eighty. It's a page of HTML and SVG for anyone who needs a cast to write about.

    stet run --watch    # serves it at http://127.0.0.1:8080
    stet test --scripts # some of the tests need Chromium
    stet prove
    stet release        # writes the site to site/dist

It's written in Stet, whose pages are experimental. It has only been tried in Chromium.

## Using it

- **Slide the age,** or press play. Each person grows, fills out, grays and wrinkles on a schedule
  of their own. Clothes, haircuts, glances and pranks change at each of nine occasions.
- **Set the size** (4 to 40) **and the range of features.** Moving a range changes the unlocked faces
  as you watch. Within their ranges, hair and eyes tend to suit the skin, so they shift with it.
- **A swipe that scrolls the page changes nothing,** whichever slider it begins on. A tap sets a slider
  as the finger lifts, and a drag once it has clearly gone sideways.
- **Choose Girls, Mixed or Boys.** Going from Girls to Mixed replaces unlocked girls, picked by chance,
  until half the class, rounded down, are boys. From Boys it's the other way round.
- **Pick a face or a name** to see that person's whole life and three lines of their story. Lock them
  (L), reroll them (R), rename them or keep notes. Typing a name or a note locks them. The top of
  their card comes into view, and the page stays where it is. A card that's taller than the window scrolls.
- **A name that's allowed is saved on Enter or on leaving the field.** Freeing one that was taken renames
  nobody. Until it's saved it stays in the field, even if she goes to another card and back, and the card
  says that it isn't saved. Escape or a reload drops it, and so does a change of that pupil's saved name.
- **Each pupil's story is their own.** Nobody in the first class, and nobody who joins a class by a reroll,
  the size or the intake, has the childhood ("At seven"), the calling ("Later", up to its first comma) or
  the secret of a classmate. The endings of "Later" may repeat. There are 64 childhoods, 64 callings and
  64 secrets. A pupil keeps their story for as long as they stay, whoever comes or goes.
- **A class that was saved with repeats keeps them,** since she may have written about those people.
  Rerolling one of the two ends a repeat. Undo, or sliding the size back, returns pupils as they were.
- **A name can have commas.** While any name in the class has one, every row of the caption parts its
  names with semicolons. So a new name can't have a semicolon, though one that's already saved stays,
  and can then read as two. Only the plain `,` and `;` count, and not lookalikes such as `，` or `؛`.
- **Tie two pupils together** on either's card (T), as best friends, rivals or married, from one age to
  another, both included. Any two may marry, from 18. Nobody has two spouses or two best friends at one
  age, and the same two can't have ties of one kind that overlap. Adding or changing a tie locks both,
  and removing one unlocks nobody. Both cards and the cast list show it, earliest first. Picking a pupil
  faintly marks whoever is tied to them at that age. If a tie is refused, the reason and the form's
  buttons are brought into view.
- **A pupil who's replaced or leaves takes their ties along,** and the page says how many. Undo brings
  both back, and so does sliding the size back before any other change.
- **Faces** is a contact sheet, for locking and rerolling quickly. **Album** has the nine photographs
  together, and can follow one person through them. Under each are the ties that have begun or ended
  since the one before. A tie ends in the year of its last age, and is listed under the next photograph
  after that, so one that lasts to 80 never ends.
- **Save** gives the whole class as a file to keep, the photograph as an SVG file or the cast as text,
  or prints the album.
- **A printed photograph, its names and up to twelve lines of news fit one sheet** of A4 or Letter. The
  photograph shrinks only as far as its sheet needs, and to no less than 30 mm high. With more news it
  keeps its size, and the news runs on to another sheet. Very long names can run on too. Nothing is left out.
- **Open** takes a class's file, in any browser, and replaces the whole class in one step for Undo. It
  asks first if anybody is locked, and again if another tab locks somebody meanwhile. A file that's cut
  short, isn't a class or breaks a rule of one is refused. The file is JSON, in the same form as the
  browser's save, so a save that couldn't be read can be opened once it has been mended. So that no
  file can freeze the page, one is also refused if it's over 16 MB, which is more than Chromium can
  keep, or if its school's name is over 1,000 characters. The field takes 40.
- **The class is kept in the browser** too. Undo (Ctrl+Z) goes back 200 steps, until a reload or a
  change in another tab. A step is one drag of a slider, wherever on it that begins, or one run of
  typing or of erasing.
- **If the browser's save can't be read,** the page says so, and offers that text as a download. The
  offer outlasts changes and reloads, until it's dismissed. If there's more than one such save, it
  gives them all. The next change also puts the text aside in the browser's storage, as `yearbook.unread`.

## Limits

- With an input method, a run of typing takes several steps of Undo.
- Once the notice of full storage is dismissed, later failures to save aren't announced.
- In the album, the shortcuts act on whoever is being followed.

## The rules

Each person is drawn from their own seed and ranges, and the drawing is then measured, hat and all.
The tallest go at the back, and each row follows the register. If that hides anyone's eyes or mouth,
people change seats, within a row if they can. When no exchange of two seats would show another face,
whoever is still hidden is put on a pile of books. A note under the photograph says what was done.

At each age, spouses are a pair, and so are best friends if neither is married then. A pair sits side by
side, in the row that suits the mean of their heights, at the place of whichever is first on the register.
Rows keep their sizes, and the others are seated by height among themselves. If the rows can't hold every
pair, they hold as many as they can: spouses first, and then whoever's tie began first. When somebody is
hidden, changes of seat that part no pair come first, then those that do, and then books. The note names
each pair that's parted, and why, and says when pairs have upset the order of height.

A change of seat is an exchange of two people, or of a pair with two others who are side by side. Each
has to show another face at once. **With four pairs in a class of 24, a pair is parted 2.1% of the time:**
77 of 3,600 pairs, in 65 of 900 photographs (7.2%). photograph.tests measures that, over the albums of 100
classes with the full ranges and pairs picked by chance.

**Proved of every photograph,** for any class, pairs and age (site/src/photograph.stet and rules/):

- Everyone has exactly one place in it.
- The caption has those same places, a row at a time from the back, and each row from left to right.
- No point of anyone's measured eyes and mouth is inside the measured outline of somebody who's
  painted after them, or outside the frame. Somebody counts as hidden only if such a point is covered.
- People who are in no pair are first seated by height among themselves, and in each row they're in the
  order of the register, however many pairs there are. If the first seating hides nobody, then nobody is
  moved or raised.
- Anyone who's moved from their first seat is in the photograph's list of exchanges.
- Somebody is behind a taller person only if one of the two is in that list, or is in a pair. If a pair
  is the reason, the photograph records that pairs upset the order of height.
- Books are only used once no exchange of two seats would leave fewer faces hidden. With one book
  fewer, their owner would be hidden.
- Each person's measurements and drawing come from their own seed, sex and ranges, the age, and
  whether they sit or stand. Nothing else about the class can change them.
- Taking the photograph always comes to an end.

A change of seat parts a pair only if every exchange of two seats that would help parts one too. That's
proved of the code that chooses one change. That every photograph keeps to it is only tested.

**Proved of the class** (rules/class.stet):

- It has from 4 to 40 pupils, and no two have exactly the same name.
- A new pupil, from a reroll, the size or the intake, has no classmate's childhood, calling or secret,
  even in a class that has repeats. Pupils who come back by Undo or by sliding the size back aren't new.
- Nobody in the first class shares a childhood, calling or secret. Only its repeats were replaced: whoever
  is first on the register kept the line, and everyone kept their ending of "Later".
- No two childhoods, callings or secrets in the lists have the same words (life/story.stet).
- A reroll never replaces a locked pupil, or changes anyone else's face, name, story, lock or notes.
- Changing the size, the intake or a range never changes or removes a locked pupil. For the rest,
  moving a range changes that one range and nothing else.
- Going from Girls to Mixed replaces only unlocked girls, with boys, and just enough for half the
  class to be boys, or as near as the locks allow. So too from Boys. Mixed after Mixed changes nobody.
- Locking changes only that pupil's lock. Renaming or writing a note changes only their name or
  notes, and their lock.
- A name is refused exactly when it's too long, is new and has a semicolon, or reads as blank or as
  somebody else's. How a name reads is only tested: extra spaces, marks that don't show and the way that
  an accent was typed don't count.
- Every tie joins two different pupils who are in the class. Nobody has two spouses or two best friends
  at one age, or marries before 18.
- A tie that would break those rules is refused, and a refusal changes nothing. One that's added or
  changed locks its two pupils. Removing one changes no pupil. That every tie which the rules allow is
  accepted is only tested.
- A reroll, a size or an intake drops the ties of those who go, and no others.
- The ties that make pairs are that age's marriages, and then its best friendships of two unmarried people.
  That those two people are then seated side by side is only tested.
- The mark that parts names is a semicolon exactly when some name has a comma.

**Proved of a class's file** (class_file.stet and app.stet):

- The text that's written reads back as the same class, if the school's name is within its limit. Put
  in place of any other class, it has the same pupils in the same order, with their faces, names, stories,
  locks and notes, the same ties between them, and the same ranges, intake, school and first year. Those faces
  and ties, and the age, are all that a photograph is made from. The limit of 16 MB is checked before this,
  and isn't part of the proof.
- Open replaces her class only with a file that has passed the checks below, and only after she has said
  yes or it has found nobody locked. That a good file is then opened, that she's asked about the right
  locks, and that a refusal or Cancel changes nothing else, are only tested.

**Where the proofs stop.** They're about measurements, lists and the text of a class's file, and none
says what's on the screen, in a saved photograph or in a download. A face is measured as one box, and
an outline as solid all the way down, so somebody can be moved for a balloon that's only above their
face. The proofs are about calls that return: coming to an end includes a panic, as on a number too
large for an Int, and sets no limit on time. Those about the class are each about one change, and not
about which changes the page asks for.

**Checked at run time:** a class is checked as it's read, from the browser or from a file. It has to
have from 4 to 40 pupils, nobody twice, names of 1 to 32 characters of which no two are exactly the
same, ranges from 0 to 100, a year of four digits, stories whose lines exist, and ties that keep their
rules. The stricter rules for a name that's typed don't apply, and stories may repeat, so that a class
from before those rules can be saved and opened again.

**Only tested:**

- That the measurements hold what's drawn, that the books and the padlock stay within their owner's
  outline, and that the bench, the slate and a person's own hair cover no face.
- That the screen, the album and a saved SVG paint each person at their proved place, in the proved
  order and over the right name. The tests read these back, for classes in which people are on books.
- That a saved caption fits its card, by the widths of Times, and that names in Hebrew or Arabic stay
  in their order. That every caption uses the class's mark between its names.
- That exchanges are made within a row if they can be, that the note under the photograph tells of
  them truly, and that no row is empty.
- That pairs are first seated side by side in a row that suits them, as many as fit, and that those who
  don't fit go by height. That with no pair, everyone sits where they did before there were ties.
- What the cards, the cast list, the album and the note say of ties, and who is marked.
- What fits on a printed sheet. test/print_album.mjs prints to PDF, and counts the sheets and the letters.
- That only a row's name reaches a caption's margin.
- That a saved pupil keeps the face, the aging and the story that they were saved with. A save holds
  seeds and the numbers of a story's lines, and an older one only seeds. So yearbook.tests pins 900
  drawings, 100 lives and 1,000 stories, and story.tests pins the lines. Only stubble has been redrawn,
  and it measures the same.
- That a pupil's card and the cast list tell the same story, that a line is always free for a newcomer,
  and that any line can come up.
- That a refused tie's reason and buttons are in view on a phone.
- That a card has the saved name, or says that it hasn't, and that it opens in view.
- That scrolling from a slider changes nothing. The touches are Chromium's emulation, and not a real phone's.
- That a reroll gives a new face, that features stay within their ranges, and that aging only goes
  one way.
- Whom each intake admits, and which unlocked pupils leave when the class shrinks or goes mixed.
- That a file with odd ids, names or faces doesn't stop the page, then or later.
- That one drag is one step for Undo, by mouse or by finger.
- The page's controls, saving, Undo and files. That includes mixed runs of steps, which must leave
  locked pupils alone, a lock that another tab has only just saved, and that Undo goes back through
  everything that she stopped at. The notice of a save that can't be read, and its download.

The rules are about a photograph at rest. People glide to new seats for a fifth of a second, and may
pass in front of each other. A reroll can move other people's seats, though not their features. A
browser has no lock on its storage, so if two tabs save at the very same moment, one change may be lost.
A browser that's killed can lose the last minute's changes. A file with every tie that the rules allow,
some 60,000, takes a few seconds to open, and about ten to show in the album.

## The code

| In site/src | |
|-|-|
| rules/ | The class, its ties, who has which lines of story, the seating, the caption and the frame, with their claims. fairness.stet says what the seating may do |
| life/ | Genes, aging, haircuts, clothes, poses and stories, as plain data |
| draw/ | Turns those into curves, and measures them |
| photograph.stet | Puts the three together |
| class_file.stet | Writes and reads the file that a class is kept in |
| ui/ | The state and the views. Every slider goes through grip.stet, which tells a scroll from a drag |

Of Stet's parts, it uses the look, icons, tabs, menus, tooltips, shortcuts, the range slider, zoomable,
undo, dialog, toasts and the file button of uploads. The pupil's card isn't a dialog: on a phone it
looks like a sheet, but a modal one would stop you from picking the next face. The notice of an unread
save isn't a toast, since one of those goes when its button is pressed, and the offer has to stay. It
leaves out data_table and panes, since it has no table and nothing to resize. A tie's classmate is picked
from a plain select and not a combobox: there are 39 at most, and a phone's own picker needs no keyboard.
