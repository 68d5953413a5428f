# Reviews

## 2027-01-09, at 8a2420a

**No bug found.**

I ran the built page in headless Chromium, with mouse, keyboard and touch events, and tried:

- Mirror on 400 generated floors in four windows, against a separate model, and on the pictures.
- 150 crowds of eight spots, in corners and along walls, in windows from 320 to 2560 wide.
- Five floors at the limit on kindling. The slowest opened in 3.9 s, and had lines 16 thick. A floor
  of 15,060 points came back exactly from its link, and a shelf of 26 such shows stayed quick.
- Odd names: a NUL, half of a surrogate pair, `__proto__`, slashes, right-to-left marks and emoji.
- Double clicks on Keep it, Edit a copy and Back to my floor.
- A second tab that runs slowly, going Back to a page whose floor another tab has changed, storage
  that's really full, and killing the browser just after Keep, Replace and Remove.

### For the owner to decide

I saw each of these. None breaks a rule as it's written. The most harmful come first.

1. **Edit a copy can cost a visitor their own drawing.** Draw something, close the tab, open a link,
   press Edit a copy, and reload. The drawing is gone for good. Nothing asks or warns first, and a
   reload forgets the step that Undo needs. Should it ask, if the floor isn't on the shelf?
2. **A line can stop up to 5 units short of where the pointer is let go,** which README.md doesn't
   say. Drag a Twig from (300, 400) through (596, 400), and let go at (600, 400), on the very middle
   of the floor. It ends at 596, so after Mirror the halves don't touch, and the copy is unlit.
   Likewise a Straw that's dragged through (594, 400), and let go at (599, 400), on an upright Straw
   at x = 600, doesn't light it. Should a line end where it's let go?
3. **A crash of the browser loses the latest drawing.** I drew a line, killed the browser 1 s later,
   and the line was gone. Stet's guide says that up to a minute can be lost. The shelf lost nothing.
4. **Where lines overlap, a flame can pass a spot that's said to be in time.** Draw Twigs from
   (100, 400) to (900, 400) and from (100, 404) to (900, 404), which look like one line. Put the
   salamander at (100, 400), and spots at (500, 404) and (600, 400). Both flare at 6.36 s, though a
   flame goes through the first one's ring at 6.16 s. With the second Twig and its spot at y = 402,
   the panel says that no thickness brings that spot into time.
5. **A mirrored picture doesn't always burn alike on both sides,** even with the salamander in the
   middle. With tuning off, a spot and its twin differed on 16 of the 400 floors, by up to 0.06 s.
   With tuning on, 5 floors had a spot in time whose twin wasn't.
6. **Mirror doubles the Sheaf of wheat,** from 76 lines to 147, though only its ribbon looks
   lopsided. The rest doesn't match point for point, so most copies lie unseen on other lines.
7. **Mirror is refused on the cake,** which is the first floor that anyone sees, and on the tart.
   That's README.md's open question.
8. **A floor at the limit is slow to use.** With 310 long Branches, the show played at 3 frames a
   second, and each move of the pen took 0.3 s. That was without a GPU.
9. **A name of over 320 bytes gets a puzzling reason.** Thirteen of 👨‍👩‍👧‍👦 are refused with "A name has
   at most 40 characters."

### What's called proved

I made five slips in a scratch copy, and `stet prove` still passed. Keep emptied the rest of the
shelf, no kept show was found by its name, a new spot dropped the others, moves of up to 50 units
were ignored, and lines that touch without crossing weren't joined. README.md already named the last
gap, though not that the rules of fire and tuning rest on it. It now names them all.

## 2027-01-09, second review, at 8465d73

**One bug found.**

I ran the built page in headless Chromium, with phones only by emulation, and tried:

- The panel's times for 1,200 spots, on 150 floors of curved lines, against a separate model. It
  agreed on which are unlit, and no spot was over 0.34 s behind it. In a scratch test, the rule on
  trailing held on 3,000 tight scribbles, both as drawn and tuned.
- Back and Forward between a visit and the floor, a link after a query, and links of 2 MB.
- Blocked storage, plain http, forced colors, and visits with wide names in 13 sizes of window.
- 60 changes to the shelf from three tabs, most followed at once by a reload or by closing the tab.
  Undo after 105 lines from two tabs.
- Holding Enter down in Keep, two mouse buttons at once, and letting go outside the window.
- Double clicks on the buttons of Keep's box and of the questions, with Erase, Spots or Salamander
  chosen, and double taps on a phone.

### Bugs

1. **A double click on a dialog's button also presses the floor behind it, and can erase a
   drawing.**
   - **Input.** At 1280 by 800, clear the floor, and draw one line through (100, 440), (1100, 440),
     (1100, 480) and (100, 480). Put the salamander at (100, 440) and a spot at (100, 480), and
     choose Erase. Press Keep, and double-click Cancel.
   - **The right answer.** The box closes and the floor stays as it was, as it does after one click.
     The person only pressed Cancel. The shelf's ticket also says that Remove "leaves the floor
     alone".
   - **What it did.** The line, the salamander and the spot were erased, with no warning, and the
     panel said "The floor is bare. Draw something." Undo brings them back, but after a reload
     they're gone for good. Keep it, Replace and the question's Remove did the same, with 0.05, 0.15
     or 0.3 s between the clicks.
   - **Other tools do it too.** On the Rosette tart, with Spots chosen, press Keep and double-click
     Cancel. "6 of 6 spots will flare at 3.90 s." becomes "7 of 7 spots will flare at 4.26 s." At
     1920 by 1000, with Salamander chosen, a double click on Keep it moves the salamander.

### For the owner to decide

The first review's nine points still stand. I saw these too, and the most harmful come first.

1. **Making room doesn't save the floor.** With storage full, draw a line, remove a kept show to
   make room, and reload. The line is gone. The page did go on saying that it couldn't save.
2. **On a phone, marking a spot can remove one on another line.** At 390 by 800, draw a candle
   through (400, 597), (400, 300), (420, 300) and (420, 597), and tap (400, 450) and then
   (420, 500). No spot is left. A tap within 59 units of a spot removes it, which README.md doesn't
   say.
3. **The floor goes blank if the browser's graphics are reset.** I crashed Chromium's GPU process,
   and 10 s later there were only bricks, while the panel still described the cake. Nothing was
   lost, and Light it brought the picture back.
4. **If the page never hears that the mouse was let go, the line is lost.** It follows the pointer
   with no button down, and the next click drops it. I only saw this by leaving the event out.
5. **A name can still be unseen, or look like another.** U+2800, the blank of braille, is taken as a
   name. "Zoë" with its accent as a separate character is kept beside "Zoë", with no question.
