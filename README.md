# The Salamander's Ember Trail

Draw in glowing kindling on an oven floor, put the salamander on a line, and mark up to eight
spots. The page thickens and thins the approaches so that the spots flare together. Press
**Light it**, or drag the timeline. There are three pictures to start from.

Run it with `stet run --watch`. It's written in Stet, whose pages are experimental.

## Its rules

- Lines are joined where their drawn edges touch or are within 2 units, on a floor of 1200 by 800.
  Fire never jumps a wider gap.
- A flame lights every line that it touches as it passes, in either direction, and that includes
  its own. It makes no difference where the pen was lifted.
- Lines that run side by side are joined about every 30 units, so one may trail the other. It trails
  by at most the time that 80 units take to burn, on the thickest line there: 0.24 s on Straw, 0.4 s
  on Twig, 0.72 s on Branch, and 1.28 s where the tuner has thickened a line all that it can. Two
  Twigs that burn along together are usually about 0.03 s apart.
- Thickening by the tuner makes no new junctions.

## What's proved and tested

Proved, for the network of stretches that a drawing is turned into (site/src/rules):

- A junction catches exactly when the earliest flame reaches it, and never if no trail leads to it.
- A stretch starts to burn with its earliest flame, and burns completely. No part burns twice.
- Tuning never moves, adds or drops a stretch.

Checked on every call: a tuned line is from 2 to 16 units thick.

Only tested: turning a drawing into that network, that tuning brings as many spots as possible into
time, putting the show together from the proved parts, and what the page says and paints. So the
rules about touching, gaps and trailing aren't proved. They're checked against a slow model, on
generated drawings (touching.tests). The sparks and flares have no tests.

## Limits and parts

A drawing isn't kept after a reload, and drawing needs a pointer or a finger. There's no limit on
a drawing's size, but a very dense one is slower to draw on and to play.

It uses Stet's look, icons, toasts and undo. It leaves out extra/zoomable, since a drag has to
draw, and extra/data_table, since the spots are a short list of sentences.
