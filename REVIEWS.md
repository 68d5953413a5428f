# Reviews

## 2027-01-09, at 8a2420a

**No bug found.**

I ran the built page in headless Chromium, with mouse, keyboard and touch events, and tried:

- Mirror on 400 generated floors in four windows, against a separate model, and on the pictures.
- 150 crowds of eight spots, in corners and along walls, in windows from 320 to 2560 wide.
- Five floors at the limit on kindling. The slowest opened in 3.9 s, and had lines 16 thick. A floor
  of 15,060 points came back exactly from its link, and a shelf of 26 such shows stayed quick.
- Odd names: a NUL, half of a surrogate pair, `__proto__`, slashes, right-to-left marks and emoji.
- Double clicks on Keep it, Edit a copy and Back to my floor.
- A second tab that runs slowly, going Back to a page whose floor another tab has changed, storage
  that's really full, and killing the browser just after Keep, Replace and Remove.

### For the owner to decide

I saw each of these. None breaks a rule as it's written. The most harmful come first.

1. **Edit a copy can cost a visitor their own drawing.** Draw something, close the tab, open a link,
   press Edit a copy, and reload. The drawing is gone for good. Nothing asks or warns first, and a
   reload forgets the step that Undo needs. Should it ask, if the floor isn't on the shelf?
2. **A line can stop up to 5 units short of where the pointer is let go,** which README.md doesn't
   say. Drag a Twig from (300, 400) through (596, 400), and let go at (600, 400), on the very middle
   of the floor. It ends at 596, so after Mirror the halves don't touch, and the copy is unlit.
   Likewise a Straw that's dragged through (594, 400), and let go at (599, 400), on an upright Straw
   at x = 600, doesn't light it. Should a line end where it's let go?
3. **A crash of the browser loses the latest drawing.** I drew a line, killed the browser 1 s later,
   and the line was gone. Stet's guide says that up to a minute can be lost. The shelf lost nothing.
4. **Where lines overlap, a flame can pass a spot that's said to be in time.** Draw Twigs from
   (100, 400) to (900, 400) and from (100, 404) to (900, 404), which look like one line. Put the
   salamander at (100, 400), and spots at (500, 404) and (600, 400). Both flare at 6.36 s, though a
   flame goes through the first one's ring at 6.16 s. With the second Twig and its spot at y = 402,
   the panel says that no thickness brings that spot into time.
5. **A mirrored picture doesn't always burn alike on both sides,** even with the salamander in the
   middle. With tuning off, a spot and its twin differed on 16 of the 400 floors, by up to 0.06 s.
   With tuning on, 5 floors had a spot in time whose twin wasn't.
6. **Mirror doubles the Sheaf of wheat,** from 76 lines to 147, though only its ribbon looks
   lopsided. The rest doesn't match point for point, so most copies lie unseen on other lines.
7. **Mirror is refused on the cake,** which is the first floor that anyone sees, and on the tart.
   That's README.md's open question.
8. **A floor at the limit is slow to use.** With 310 long Branches, the show played at 3 frames a
   second, and each move of the pen took 0.3 s. That was without a GPU.
9. **A name of over 320 bytes gets a puzzling reason.** Thirteen of 👨‍👩‍👧‍👦 are refused with "A name has
   at most 40 characters."

### What's called proved

I made five slips in a scratch copy, and `stet prove` still passed. Keep emptied the rest of the
shelf, no kept show was found by its name, a new spot dropped the others, moves of up to 50 units
were ignored, and lines that touch without crossing weren't joined. README.md already named the last
gap, though not that the rules of fire and tuning rest on it. It now names them all.
