# The Salamander's Ember Trail

This is a web page for making small shows of fire. You draw a picture in glowing kindling on an oven
floor, put a salamander where the fire starts, and mark up to eight spots. Fire runs faster on thin
lines, so the page thickens and thins the lines until your spots flare together. You can then play
the show, keep it, or send it to a friend as a link.

## Run it

The page is written in Stet, whose pages are experimental. Run this in the project's folder, and
open http://127.0.0.1:8080.

```sh
stet run --watch
```

It opens on a birthday cake, which is one of three pictures to start from. The panel beside the
floor says "5 of 5 spots will flare at 5.84 s." Press **Light it** to watch.

## Make, light, keep and send a show

The floor is 1200 units wide and 800 high, and places are counted from its top left corner. If you
draw this example by hand, your times will be a little different.

1. Press **Clear the floor**. The panel says "The floor is bare. Draw something."
2. Draw a corner in one drag, up from (300, 300) to (300, 200), and then right to (700, 200). The
   panel says "Choose Salamander, and put it on a line."
3. Press **Salamander**, and then the corner. The panel says "Choose Spots, and mark a few for the
   finale."
4. Press **Spots**, and then each end of the line. The panel says "2 of 2 spots will flare at
   1.00 s." The short arm has been thickened, and the long one thinned.
5. Press **Light it**, or drag the timeline to any moment.
6. Turn off **Tune the thickness** to see the line as you drew it. The panel says "1 of 2 spots will
   flare at 2.00 s.", and that the first is "1.50 s early." Turn it back on.
7. Press **Keep**, type a name, and press **Keep it**. The show is now on the shelf, where **Open**
   brings it back.
8. Press **Copy link**, and paste the link into another tab. Whoever opens it can light the show,
   keep it, or press **Edit a copy**. The link holds the whole show, but a friend can only open it
   if the page is served at an address that they can reach.

**Straw**, **Twig** and **Branch** draw thin, middling and thick lines, and **Erase** sweeps them
away. If you draw half of a heart, **Mirror** adds the other half.

This command takes the first four steps exactly, in a test's browser, and needs Chromium. Its answer
is "2 of 2 spots will flare at 1.00 s.", which is followed by all that the page shows.

```sh
stet eval site/src/app.stet 'summary(open_with([[(300.0, 300.0), (300.0, 200.0), (700.0, 200.0)]], (300.0, 200.0), [(300.0, 300.0), (700.0, 200.0)]))'
```

## What's proved and tested, in brief

It's proved that each spot catches when the earliest flame can reach it, and that nothing burns
twice. It's proved that tuning moves no line, and brings as many spots into time as any thicknesses
could. It's also proved that Mirror only adds exact reflections, and that a show reads back exactly
from its link or its stored text.

The proofs about fire and tuning take the junctions as they were found, and **it's only tested that
lines which touch are joined, and no others.** Following the pointer, painting, the panel's words,
double clicks and saving the floor are only tested too, as is most of what keeps a drawing or a kept
show from being lost. [The full account](#whats-proved-and-tested-in-full) is further down.

Run the proofs with `stet prove --thorough`, and the tests with `stet test --thorough --scripts`.

## The rules that must always hold

The first four are SPEC.md's. A *stretch* is a short, straight piece of a line. A *show* is a name,
the lines, the salamander, the spots in order, and the tuning switch.

1. Each stretch burns exactly once, starting when the earliest flame reaches it.
2. Lines with no connection to the start stay unlit.
3. Timing adjustments never move a line.
4. Spots that can't be synchronized are pointed out.
5. A line ends where it's let go.
6. A double click in a box or a question does only what one click does.
7. Mirror never moves, changes or removes a line or a spot.
8. Each line that Mirror adds is the exact reflection of one that was there.
9. A show that's kept or sent comes back exactly, point for point, and so burns exactly as it did.
10. Only Remove, or a replacement that was agreed to, changes or loses a kept show.
11. No link, whatever it holds, changes the floor or the shelf until Keep or Edit a copy is pressed.
12. Edit a copy never replaces a drawing that's nowhere else, unless that's agreed to.
13. A link that's made now opens in every later version.

## The other rules

### Drawing and pressing

- Drawing, erasing and placing need a pointer. A keyboard can choose a picture, mirror, undo, switch
  tuning, play and scrub.
- A line's end is rounded to the nearest whole unit. A press that never gets more than 5 units from
  where it began draws nothing. For both of those, a pointer that's off the floor counts as on the
  wall. So a drag that overshoots the edge goes on along the wall, and the line isn't broken.
- The salamander or a spot goes on the line whose drawn edge is closest to the press. The eraser
  takes the whole of any line that it's swept across, and none that its trail doesn't touch.
- A press has a *reach* of 18 pixels, but from 20 to 60 units. With Spots, it removes the closest
  spot within reach whose ring it's inside, or that's on the line that it would mark, and no farther
  along that line than the reach. Any other press marks a spot, or is refused. The way along a line
  is measured from where it's closest to the press, and may cross the join of a line that ends just
  where it began. A press on a point that two lines share is on both.
- The rule on double clicks covers double taps too. It goes for a box's buttons, for a message's
  Dismiss, and for a click outside a box. After such a click, presses within 24 pixels of it are
  ignored for half a second, or until a key or anywhere else is pressed.

### How fire spreads

- Lines are joined where their drawn edges touch or are within 2 units, and fire never jumps a wider
  gap. That goes by the drawn thickness, so a thickened line doesn't light what it now overlaps, and
  tuning never changes which lines burn.
- A flame lights every line that it touches as it passes, in either direction, and that includes
  its own. It makes no difference where the pen was lifted.
- Lines that run side by side are joined about every 30 units, so one may trail the other. It trails
  by at most the time that 80 units take to burn, on the thickest line within 40 units: 0.24 s on
  Straw, 0.4 s on Twig, 0.72 s on Branch, and 1.28 s where the tuner has thickened a line all that
  it can. Two Twigs that burn along together are usually about 0.03 s apart.
- A spot waits for the flame on its own line, within that rule on trailing. So where lines overlap,
  another flame may pass it before it flares.

### Labels and the salamander

- A spot's label has the number and the verdict that the panel gives it. It lies whole on the floor,
  and covers no other label and no ring. It goes above its spot, or below at the top wall, and only
  moves if a ring, another label or another's pointer is there. It then stays near, and a dashed
  white pointer ties it to its ring. In a tight crowd, a pointer may cross another, or a ring, or
  pass behind a label.
- Labels don't shift while the show plays. One is left out, with its pointer, for the 2.4 s that its
  own spot flares, and nothing else hides it.
- The salamander turns about its nose, as little as it can from facing right, until it lies on the
  floor and clear of the kindling. If it can, it also leaves room to wriggle, and for lines to be
  thickened. Where there's no room, it keeps to the floor first, and then as little of it as can be
  lies on kindling. Only its head, which has to meet a line, is let off. It turns in steps of 5
  degrees, and with its nose on a wall a foot may have to rest on its line.

### Saving the floor

- The floor is saved in the browser after each change, and all of its tabs share that one floor.
  Undo goes back 100 steps, including another tab's. A reload forgets those steps, and turns tuning
  back on. A crash of the browser can lose the latest drawing, up to about a minute of it.
- If the browser has no room for the floor, the page says so, and that tab doesn't follow the others
  until it has saved. It saves as soon as Remove has made enough room. Room that's made by another
  tab or by a replacement does as well, unless another tab has saved a floor since.

### Mirror

- Each line gets a copy of its own thickness, in which (x, y) becomes (1200 − x, y). It gets none if
  that reflection was on the floor at the press, point for point in either direction, and at that
  thickness. So a line that was drawn twice is copied twice.
- Each spot gets a twin at its reflected place, unless a spot is exactly there. Twins are numbered
  after the other spots, in the same order. Copies and twins are then like any other lines and
  spots.
- The salamander keeps its place, though it turns to keep off a copy as it would off any line. The
  tuning switch and the chosen tool stay as they are.
- Mirror is one step to undo. With nothing to add, it says "Both sides already match.", and makes no
  step. It's disabled on a bare floor.
- If the twins would make more than eight spots, or the copies would pass the limit on kindling, it
  is refused whole. It says so, and nothing changes.

### The shelf

- Keep asks for a name, and keeps what was on the screen when it was pressed. It's disabled on a
  bare floor, and refuses one that's over the limit on kindling. If the browser can't store the
  show, it says so. No refusal changes anything.
- A name is one line of plain text, trimmed at both ends. It has to have something that can be seen,
  and at most 40 characters, as a reader counts them: a flag is one, and so is a letter with its
  accents. Since such a character can be of any size, a name of over 320 bytes is also too long,
  which keeps the pictures' links under 3,000 characters under any name.
- Replacing a show of exactly the same name asks first, and so does Remove. If another tab changes
  that show before the answer, the question is asked again. The box for the name is hidden during
  the question, and Cancel brings it back as it was.
- The shelf lists the last kept first. It outlasts a reload, and tabs share it. A show that's
  damaged in storage is left out, and its name is free.
- Open puts a show on the floor as one step to undo, and sets the tuning switch, which Undo leaves
  alone. Copy link shows the link, to be copied by hand, if the browser refuses.

### Links and visits

- A link has the whole show after its "#", in unaccented letters, digits, "-" and "_". Opening one,
  or pasting it into a tab's address, starts a *visit*, at 0.00 s and with no tools, Mirror,
  pictures or shelf. The visitor's own floor, switch, shelf and steps to undo stay as they were, and
  still follow other tabs. A reload starts the visit again.
- In a visit, Keep and Edit a copy take the tuning switch as the visitor has left it. Edit a copy
  and Back to my floor end the visit, and take the link out of the address.
- Edit a copy first asks "Replace your own drawing?", unless the visitor's floor is bare, or has
  exactly the lines, salamander and spots of one of the three pictures, a kept show or the visited
  show. Their order counts, and the tuning switch doesn't. In a tab that couldn't save, it also asks
  if the floor that's stored is nowhere else. Open, the pictures and Clear the floor don't ask.
- Replace is one step to undo, which brings back the floor as it was at the answer. Cancel changes
  nothing. If the visit ends or changes, the question goes, and nothing is replaced.
- A link is damaged if it's cut short or changed, has a bare floor, or breaks a rule of the floor or
  of names. That, or too much kindling, starts no visit. The page shows the visitor's floor, and
  says why until the message is dismissed, which takes the link out of the address.

### The limit on kindling

The floor takes a *load* of at most 40 million, on every device. A line that would pass that is
refused whole, and nothing changes. A floor that was saved with more still opens, however long that
takes, and allows everything but new lines, drawn or mirrored, until enough is erased.

Lines take far longer to join where they're crowded, so the load counts crowding as well as length.
The floor is ruled into squares of 10 units. **The load is the length of kindling in each square,
times the length in it and the eight around it, added up.** A line is made of steps of up to 10
units across and down. Each belongs to the square that it ends in, and counts as at least 10 long,
so a line that's drawn slowly, in short steps, counts for more.

That leaves room for 150 quick sweeps across the whole floor (37 million), about 190 in a patch 250
wide, or 632 steps in one place.

**The slowest floor that was found within the limit opens in about 2.4 s,** in headless Chromium on
a four-core Xeon. It has long Branches at random across the floor, and eight spots of which only
three can be brought into time. A knot in one place takes about 2.2 s, and the 150 sweeps 0.5 s. On
that machine, a floor that was saved with 900 sweeps in the patch takes about 35 s, and a link with
them is refused in 0.1 s. A link that's made by hand can have lines up to 16 thick, and a crowded
floor of those took about half as long again as the same in Branches.

## What's proved and tested, in full

The claims are in site/src/rules, site/src/labels.stet, site/src/labels and site/src/app.stet. They
begin with a gesture that's let go, and follow the drawing to its link, its show and its labels.

### Proved

- **Gestures** (`Gesture.let_go`). No gesture leaves a line of no length, more than eight spots, two
  spots in one place, or a spot or the salamander off the lines. Placing those changes no line, and
  drawing only adds its own. A saved floor is checked against these rules of the floor each time
  it's read.
- **A line's end** (`Gesture.let_go`). A line keeps its thickness and all that was drawn, and ends
  at the place where it's let go. It's refused as too short only if nothing has been drawn yet, and
  that place is within 5 units of its start. Finding that place on the floor, and following the
  moves before it, are only tested.
- **Removing a spot** (`Gesture.let_go`). A press removes at most one spot, and only one within
  reach. That spot is on a line through the point that would be marked, unless the press is inside
  its ring. The way along the line, the ring's size, and that the closest does go, are only tested.
- **The limit** (`Gesture.let_go`). A line is taken if the floor is then within the limit, and
  refused if not. Erasing is never refused. Adding up the load is only tested.
- **Mirror** (`mirror`, `copies_of`, `twins_of`). It leaves every line and spot, their order and the
  salamander's place as they were. Each line that it adds is the exact reflection of one that was
  there, at that thickness. It adds every reflection and twin that's missing, and no other, and
  keeps the rules of the floor. It's refused only if there's nothing to add, or if it would pass
  eight spots or the limit on kindling. The order of the twins, and that each line gets just one
  copy, are only tested.
- **Joining the lines** (`weave`). Lines are cut into stretches for the fire to run along. Every
  drawn line is there whole and once, at its own thickness and in its own place, with junctions
  rounded to whole units. All that's added is a short bridge between two lines that were found to
  touch. **That lines which touch are joined, and no others, is only tested.** The next three rules
  take the junctions as they were found.
- **The fire** (`Show.new`, `Burn.eaten`). Each spot, and each end of a stretch, catches exactly
  when the earliest flame can get there, or stays unlit if nothing joins it to the salamander. A
  flame's time is the length times the thickness. That holds for the tuned show and for the time
  "as drawn". A lit stretch burns completely, and no part burns twice.
- **Tuning** (`Show.new`, `tune`). It never moves, adds or drops a stretch, and keeps each from 2 to
  16 units thick. No other thicknesses in that range would have more spots flare together, so the
  panel is right that no thickness brings a stray spot into time with the rest. With tuning off,
  every line is as thick as it was drawn.
- **The finale** (`Show.new`, `Show.timing`). If the fire reaches any spot, at least one flares at
  the finale. Only those that do count as in time. Each of the others is early or late by the true
  amount, or unlit.
- **Labels** (`labels_for`, `arrange`). Each spot has a label with its number, and with the same
  verdict as the panel. A label stays in its usual place if that's clear of the rings and of the
  others' usual places. That every label lies on the floor, and covers no other label and no ring,
  is checked on every call. Their sizes, the usual places and the measuring of gaps are only tested.
- **Links** (`comes_back_exactly`, `link_to`, `welcome_for`). A show reads back from its link with
  the same name, points, thicknesses, salamander, spots and switch, as long as it has a line and
  keeps the rules of the floor and of names. Such a link starts a visit unless it has too much
  kindling, and no link that breaks those rules starts one. A link has only letters, digits, "-"
  and "_". The rules of names themselves are only tested.
- **The shelf** (`Kept.to_saved`, `last_kept_first`, and app.stet). Such a show also reads back
  exactly from the text that's stored for it, and the last kept is sorted first. Apart from saving
  the floor, only Keep and Remove write to storage, and only after a yes or after finding no show by
  that name. **That kept shows aren't lost is otherwise only tested:** that a show is found by its
  name, that the question was about that very show, that a write leaves the other shows alone, and
  that the page keeps and opens the right one.
- **Edit a copy** (app.stet). Apart from the shelf's Open, a show is only opened on the floor after
  a yes, or after finding no drawing at risk. **Which drawings are at risk is only tested**
  (at_risk.tests). So is that it looks at the right floor and shelf, and that the question goes with
  the visit (visit_header.tests).

A proof says nothing of a call that panics or never ends. That the tuner always gives an answer, and
that there's always room for every label, are only tested.

### Only tested

A *slow model* is a plain, separate way to work out an answer, which a test compares with the page's
own on generated input.

- **Touching.** The rules about touching, gaps and trailing are tested against a slow model, both as
  drawn and after tuning (touching.tests).
- **The load** is tested against a slow model, and so is that erasing never adds to it (load.tests).
  Ten kinds of scribble, drawn up to the limit, are tested to have at most 300,000 pairs of steps
  that touch (weave.tests). The times under "The limit on kindling" were measured by hand.
- **Tuning.** It's only tested that the tuner changes lines gently, which group it picks when two
  are as large, and that the three pictures have every spot in time.
- **Presses.** It's only tested that a press places the salamander or a spot, and on which line,
  what the eraser takes, and that the three pictures keep the gestures' rules. Which spot a press
  removes is tested against a slow model (gesture.tests). The reach, the rings' size and the ends of
  lines are tested in Chromium (hand.tests), and so is that a second click or tap in any box changes
  nothing (double_click.tests).
- **Mirror** is tested against a slow model (mirror.tests). Its button, its one step to undo and its
  messages are tested in Chromium (toolbar.tests).
- **The page.** Its buttons, Undo and Redo, the panel's words, the timeline's marks, the floor's
  place and fit in a window, and the example above are tested in Chromium (app.tests).
- **Saving** is tested with two tabs, with no room, and once room is made. So is that a refused line
  changes nothing, and that a floor over the limit can still be used (studio.tests).
- **Links.** It's tested that a link which is cut anywhere or has any one character changed is
  damaged, that the pictures' links are under 3,000 characters, and that the first version's links
  and stored shows open (link.tests, kept.tests). It's only proved of the seal inside a link that it
  shows any cut.
- **The shelf and visits.** Tests in Chromium cover two tabs, no room, a damaged show, the question
  that hides the name's box (shelf.tests), and copying (copy_link.tests). They check that a link
  changes neither floor nor shelf, and that a visit fits in a window (visit.tests). That the shelf
  outlasts a crash of the browser is left to Stet's storage.
- **Labels and the salamander.** Slow models check that a label which has moved is near its spot,
  is tied to it, and had something in its way (labels.tests), and that the salamander is on the
  floor and clear of the kindling if there's room with 3 units to spare (posture.tests).
- **Painting.** Tests look at the embers, sparks and flares, the eraser's trail and the salamander's
  nose, and check that a moment looks the same however it's reached (floor.tests). They check that
  a ring is painted at its size, and that labels and pointers are painted whole and in their places,
  or left out for a flare (spots.tests). Those tests sample pixels, and don't compare whole pictures
  or read each letter. How the salamander looks has no tests.

## Parts

The page uses Stet's look, icons, storage, router, dialogs, toasts and undo. It leaves out
extra/zoomable, since a drag has to draw, and extra/data_table, since the spots are a short list of
sentences and the shelf is a list of pictures in one order. A bad link's message isn't a toast,
since it has to stay until it's read, and would cover the shelf. The shelf doesn't use
`storage.records`, which shows a change before it knows that there's room for it.
