# The Salamander's Ember Trail

Draw in glowing kindling on an oven floor, put the salamander on a line, and mark up to eight
spots. The page thickens and thins the approaches so that the spots flare together. Press
**Light it**, or drag the timeline. There are three pictures to start from.

Run it with `stet run --watch`. It's written in Stet, whose pages are experimental.

## Its rules

- Lines are joined where their drawn edges touch or are within 2 units, on a floor of 1200 by 800.
  Fire never jumps a wider gap.
- Thickening by the tuner makes no new junctions.

## What's proved and tested

Proved, for the network of stretches that a drawing is turned into (site/src/rules):

- A junction catches exactly when the earliest flame reaches it, and never if no trail leads to it.
- A stretch starts to burn with its earliest flame, and burns completely. No part burns twice.
- Tuning never moves, adds or drops a stretch.

Checked on every call: a tuned line is from 2 to 16 units thick.

Only tested: finding where lines cross or touch, that tuning brings as many spots as possible into
time, putting the show together from the proved parts, and what the page says and paints. The
sparks and flares have no tests.

## Limits and parts

A drawing isn't kept after a reload, and drawing needs a pointer or a finger.

It uses Stet's look, icons, toasts and undo. It leaves out extra/zoomable, since a drag has to
draw, and extra/data_table, since the spots are a short list of sentences.
