# The Class Photograph

Invent a class of faces, then slide through the years to see the same people at every reunion, from
seven to eighty. It's a page of HTML and SVG for anyone who needs a cast to write about.

    stet run --watch    # serves it at http://127.0.0.1:8080
    stet test           # some of the tests need Chromium
    stet prove
    stet release        # writes the site to site/dist

It's written in Stet, whose pages are experimental. It has only been tried in Chromium.

## Using it

- **Slide the age,** or press play. Each person grows, fills out, grays and wrinkles on a schedule
  of their own. Clothes, haircuts, glances and pranks change at each of nine occasions.
- **Set the size** (4 to 40) **and the range of features.** Moving a range changes the unlocked faces
  as you watch. Within their ranges, hair and eyes tend to suit the skin, so they shift with it.
- **Pick a face or a name** to see that person's whole life and three lines of their story. Lock them
  (L), reroll them (R), rename them or keep notes. Renaming or writing a note locks them.
- **Faces** is a contact sheet, for locking and rerolling quickly. **Album** has the nine photographs
  together, and can follow one person through them.
- **Save** gives the photograph as an SVG file or the cast as text, or prints the album. The class is
  kept in the browser. Undo (Ctrl+Z) goes back 200 steps, until a reload or a change in another tab.

## The rules

Each person is drawn from their own seed and ranges, and the drawing is then measured, hat and all.
The tallest go at the back, and each row follows the register. If that hides anyone's eyes or mouth,
people change seats, within a row if they can. When no exchange of two seats would show another face,
whoever is still hidden is put on a pile of books. A note under the photograph says what was done.

**Proved,** for every class and age (site/src/photograph.stet and site/src/rules/):

- Everyone has exactly one place in a photograph.
- The caption has those same places, a row at a time from the back, and each row from left to right.
- No point of anyone's measured eyes and mouth is inside the measured outline of somebody who's
  painted after them, or outside the frame.
- If seating by height hides nobody, then nobody is moved or raised, and nobody is taller than anyone
  in a row behind. Otherwise, the changing of seats only stops when nobody is hidden or no exchange
  of two would help.
- A reroll leaves the whole record of every other pupil as it was, and of anyone who's locked.
- Changing the size, the intake or a range never changes or removes a locked pupil.
- No two pupils have exactly the same name.

The proofs are about calls that return. That the seating always finishes is only tested.

**Only tested:**

- That the measurements hold what's drawn, and that the bench and the slate stay below every face.
- That a record which is unchanged gives an unchanged drawing, and that a reroll gives a new face.
- That features stay within their ranges, and that aging only goes one way.
- The page itself: that it paints and names people in the proved order, and its controls, saving,
  Undo and files.

The rules are about a photograph at rest. People glide to new seats for a fifth of a second, and may
pass in front of each other. A reroll can move other people's seats, though not their features.
A saved class holds seeds, so changing how a seed becomes a face would change saved faces too.

## The code

| In site/src | |
|-|-|
| rules/ | The class, the seating, the caption and the frame, with their claims |
| life/ | Genes, aging, haircuts, clothes, poses and stories, as plain data |
| draw/ | Turns those into curves, and measures them |
| photograph.stet | Puts the three together |
| ui/ | The state and the views |

Of Stet's parts, it uses the look, icons, tabs, menus, tooltips, shortcuts, the range slider, zoomable
and undo. It leaves out dialog: on a phone the pupil's card looks like a sheet, but a modal one would
stop you from picking the next face. It leaves out toasts, since each message sits by its field, and
data_table and panes, since it has no table and nothing to resize.
