# Reviews

## 2027-01-09, of da2f1b1

I read the rules, the state and the views, and drove the page in Chromium, by mouse, keys and touch.
There are three bugs. None breaks a rule of SPEC.md or a claim.

### Bugs

Each starts from the first class, in a browser that has never seen the page.

**1. A name that was taken and is now free looks accepted, and is never saved.**

- Input: on Faces, pick Ambrose Abara, type "Orla Nakamura" as his name and press Enter. It's rightly
  refused as taken. Reroll Orla to free the name, by her own button or by "Reroll 23 unlocked". Click in
  the name field, press Enter, and leave the field.
- Right answer: he's now Orla Nakamura. README.md says "A name is saved on Enter or on leaving the
  field", and no rule refuses this one any more. At the least, the card should say that it isn't saved.
- What it did: the complaint went as soon as Orla did, and the card showed "Orla Nakamura" as his name.
  Enter and Tab saved nothing. The browser's save and the cast list still had Ambrose Abara, so the card
  and the cast list gave one story two names. Closing the card dropped the new name without a word.

**2. A drag that begins on a slider's track takes two Undos, and the first gives a class that she never chose.**

- Input: make Wilf Thackray and Margot Wren best friends, unlock Margot, and go back to the class. Press
  the mouse on the size slider's track at 8, drag to 15, and let go. The page says "1 tie was removed."
  Press Undo once.
- Right answer: 24 pupils and the tie. README.md says that a step is one drag of a slider, and that Undo
  brings back both a pupil and their ties.
- What it did: 8 pupils and no tie, so Undo took seven more pupils away. A second Undo gave 24 and the
  tie. The ranges do it too: press on Skin's track at 20 and drag to 40, and Undo gives 20, not 0. A drag
  that begins on the thumb is one step.

**3. On a laptop, picking a face low on the contact sheet opens its card out of sight.**

- Input: in a window 1366 by 768, set the size to 40, go to Faces, scroll down and pick the last face.
- Right answer: she sees that person's card, as she does on a phone. README.md says "Pick a face or a
  name to see that person's whole life and three lines of their story."
- What it did: the face got an outline, and the card opened 711 pixels above the window, with only its
  bottom edge showing. At 1024 by 768 none of it shows. She has to scroll up to read each story, and down
  again to pick the next.

### For the owner to decide

I saw each of these, and each may be wanted.

- **Notes on an unlocked pupil go without a word.** Write a note, unlock the pupil, and press "Reroll
  everyone" or open a file. Nothing is asked or said, though a lost tie is reported. After a reload,
  Undo can't bring the note back.
- **When the browser's storage is full, she's told once.** After Dismiss, a later note also failed to
  save, and the notice didn't come back. Saving the class as a file still works.
- **An old save keeps its repeats, and nothing points them out.** The old first class opens with three
  mayors, and 26 repeated lines in all. Growing it to 40 added none.
- **A saved name with a semicolon can read as two people,** as README.md says. With "Ann; Bo" and
  "Cy, Jr" in a file, a row of eight reads as nine names.
- **Ties make the printed album run on to extra sheets.** README.md warns only of very long names. In a
  class of 40, one marriage gave a tenth sheet with just that line on it. In the first class, three
  marriages in one decade did it on A4, and four on Letter.
- **Some callings contradict an ending,** though the ticket asks that each read well with every one.
  The lists allow "Cooks on an oil rig, and never moves more than a mile from the school." I read that
  in the lists, and didn't wait for it to come up. Changing the words would change saved stories.

### Tried, and found nothing wrong

- 280 photographs, of 4 to 40 pupils at seven ages, with every range at an extreme, full mischief and
  from no pairs to all. 103 had books. In each, everyone appeared once, the caption was in the order on
  the screen, and nobody else was painted over the middle of a face's last ten marks. The slowest took
  0.4 seconds, and its class's album took 2.7.
- Stories: no repeat in the first class, at 40, through each intake or after rerolls. The cast list was
  the same after a reload, and in another browser from the file.
- Files that were cut short, indented, named .txt or begun with a byte order mark. A damaged save, and
  its download after a reroll and a reload. A change and its Undo in a second tab.
- Markup, control characters and emoji in names and the school, in a saved SVG. Half an emoji in a note.
- A half-typed name or year when a face is clicked, and Escape. Shortcuts while Open is asking. Rerolls
  while a tie's form is open. The size slider against locks. Dark mode.
- A refused tie on a phone, between two names of 32 characters.

I didn't try another browser, two tabs saving at the same moment, or a file with 60,000 ties.

## 2027-01-09, second review, of fb48fc1

The code is the same as in the review above, so its three bugs stand. I looked where it didn't: scrolling
by touch, input methods, the ages between reunions, and the gaps that README.md names. I drove the built
page in Chromium, with emulated touch and composition, and no real phone. There are two more bugs. Neither
breaks a rule of SPEC.md or a claim.

### Bugs

Each starts from the first class, in a browser that has never seen the page.

**1. On a phone, scrolling past the sliders changes the class, and can remove half of it.**

- Input: on a phone 390 by 844, scroll down until "The class" shows. Put a finger on the size slider's
  track, 110 pixels from the left of the screen, and swipe straight up to scroll further.
- Right answer: the page scrolls, and there are still 24 pupils. She never moved sideways or tapped. The
  eight sliders span the panel, and she has to scroll over them to reach School and First year.
- What it did: the page scrolled, and the class was saved with 12 pupils. The same swipe from Skin's
  track moved its low end from 0 to 25, which applies to every unlocked face. Each time the photograph
  ended up off the screen, and there was no message, unless a tie was lost. Undo mends it if she notices,
  but after a reload the twelve are gone for good. Of 32 swipes that began 10 pixels apart down that part
  of the panel, 17 changed the class.

**2. With an input method, every key is a step for Undo, so a short note wipes out the history.**

- Input: press "Reroll everyone", pick a pupil, and click in the notes. With a Japanese input method,
  type 悲しい, which is composed as k, か, かn, かな, かなs, かなし, かなしい, 悲しい. Do that 25 times
  without leaving the field, for a note of 75 characters. Then press Undo until it's disabled.
- Right answer: one Undo takes the note away, and a second brings back the first class. README.md says
  that a step is "one run of typing or of erasing". That's what happens with 225 plain keys.
- What it did: each word was 8 steps, and Undo went back through half-composed text, such as "かn". The
  note used up all 200 steps, so the reroll couldn't be undone, and the class from before it was lost.

### For the owner to decide

I saw each of these, and each may be wanted.

- **On a phone, the size slider runs away from her finger.** On Faces, a drag from 24 takes it off the
  screen at 27, and 2,000 pixels down at 40. The drag still works, but she can't see the size. On
  Photograph it moves by up to 190 pixels.
- **In the album, R and T act with no card showing.** While she follows Orla, R replaces Orla in all nine
  photographs, and the page follows a stranger. T seems to do nothing, but the form for a tie is open
  when she goes back to Photograph.
- **A browser that's killed loses recent work,** as README.md says. Words that were added to a note 15
  seconds before were gone on the next visit, with no notice.
- **A lookalike comma can make one name read as two,** as README.md says. "Ann，Bo" is accepted, and
  the caption keeps its commas. That's the comma that a Chinese keyboard types.

### Tried, and found nothing wrong

- 592 photographs: eight classes of 4 to 40 pupils, with locks and ties picked by chance, at every age
  from 7 to 80. Everyone appeared once, and the caption was in the order on the screen. Nobody was painted
  over four points on each of a face's last twelve marks, apart from one line of hair. The note named
  just the pairs that were parted, with the right reason, and just those who were on books.
- A file with 60,460 ties. It took 1 second to open and 8 to show in the album, and outlasted a reload.
- Two tabs, each typing 50 keys at the same moments, by script. One key was lost, as README.md allows,
  and the tabs agreed afterward. Coming back by Back to a page whose note another tab had changed.
- Storage that's blocked altogether. Typing a note, and printing, while the years play.
- Ctrl+Z and L while a slider has the focus, letters in the Save menu, and Escape while composing.
- Double clicks on adding and removing a tie. Changing a tie's classmate, and its Undo. Panning and
  picking in a zoomed photograph. A range whose two ends meet. Two drags by touch, and their Undo.
- Years at and past their limits, and oddly written. Names in Thai, Persian and Japanese. Long school
  names on a small phone. A refused tie on a phone that's on its side.

I didn't try a browser other than Chromium, or a screen reader.
