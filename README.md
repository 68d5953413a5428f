# The Salamander's Ember Trail

Draw in glowing kindling on an oven floor, put the salamander on a line, and mark up to eight
spots. The page thickens and thins the approaches so that the spots flare together. Press
**Light it**, or drag the timeline. There are three pictures to start from.

Run it with `stet run --watch`. It's written in Stet, whose pages are experimental.

## Its rules

- Lines are joined where their drawn edges touch or are within 2 units, on a floor of 1200 by 800.
  Fire never jumps a wider gap.
- A flame lights every line that it touches as it passes, in either direction, and that includes
  its own. It makes no difference where the pen was lifted.
- Lines that run side by side are joined about every 30 units, so one may trail the other. It trails
  by at most the time that 80 units take to burn, on the thickest line within 40 units: 0.24 s on
  Straw, 0.4 s on Twig, 0.72 s on Branch, and 1.28 s where the tuner has thickened a line all that it
  can. Two Twigs that burn along together are usually about 0.03 s apart.
- Thickening by the tuner makes no new junctions.

## What's proved and tested

The proofs are in site/src/rules. They follow a drawing from the gestures that make it to the show
that the page plays, and stop where that show is painted or put into words.

**Proved:**

- **Gestures** (`Gesture.finish`). No gesture leaves a line of no length, more than eight spots, two
  spots in one place, or a spot or the salamander off the lines. Placing those changes no line, and
  drawing only adds its own.
- **The network** (`weave`). Every drawn line is in it whole and once, at its own thickness and in
  its own place, with junctions rounded to whole units. All that's added is a bridge between two
  lines that were found to touch. Deciding whether they touch, and that none of the needed
  junctions is left out, are only tested.
- **The fire** (`Show.new`, `Burn.eaten`). At the thicknesses on show, each end of a stretch and each
  spot catches exactly when the earliest flame can get there. It stays unlit if no trail through the
  network leads there from the salamander. A flame's time is the length times the thickness. A lit
  stretch burns completely, and no part burns twice. The time "as drawn" is exact too.
- **Tuning** (`Show.new`, `tune`). It never moves, adds or drops a stretch, and keeps each from 2 to
  16 units thick. No other thicknesses in that range would have more spots flare together, so the
  panel is right that no thickness brings a stray spot into time with the rest. With tuning off,
  every line is as thick as it was drawn.
- **The finale** (`Show.new`, `Show.timing`). If the fire reaches any spot, at least one flares at
  the finale. A spot counts as in time just if it does, and otherwise as early or late by the true
  amount, or as unlit.

A proof says nothing of a call that panics or never ends. That the tuner always gives an answer is
only tested.

**Only tested:**

- The rules about touching, gaps and trailing, against a slow model on generated drawings, both as
  drawn and after tuning (touching.tests).
- That the tuner changes lines gently, and which group it picks when two are as large.
- Which line a press snaps to, what the eraser takes, removing a spot, and that the three pictures
  keep the gestures' rules and have every spot in time.
- The page, in Chromium: its buttons, Undo and Redo, the panel's words and the timeline's marks
  (app.tests), and the embers, sparks and flares, and that a moment looks the same however it's
  reached (floor.tests). Those tests sample pixels, and don't compare whole pictures. The spots'
  labels on the canvas and the salamander's shape have no tests.

## Limits and parts

A drawing isn't kept after a reload, and drawing needs a pointer or a finger. There's no limit on
a drawing's size, but a very dense one is slower to draw on and to play.

It uses Stet's look, icons, toasts and undo. It leaves out extra/zoomable, since a drag has to
draw, and extra/data_table, since the spots are a short list of sentences.
