# Hiding in the Light

A hatchetfish hides from the hunters below it by glowing as brightly as the water above. This is a cutaway of its sea, in which packets of red, green and blue light pass from cell to cell in twelve directions. The strip along the bottom shows what an upward-looking eye receives, and marks each dark or bright patch. A day and a night take four minutes.

    stet run     # serves it at http://127.0.0.1:8080, for a browser that has WebGPU
    stet test    # runs the tests, some of which need Chromium

## What you can do
- **Place lamps.** Tap a socket on the belly, or stroke along several. The panel has the same twelve sockets.
- **Tune them.** Sliders set their brightness and color, and a mark on each shows the water above the fish. The marks move with the hour, the depth and the weather.
- **Pour silt** by pressing the water. It scatters light and casts a shadow of its own, which can fool a hunter.
- **Drag a cloud** over the sun, and watch the dimming sweep down to the deep. You can also **drag the fish** to another depth.
- **Show the packets,** to see the cells and a sample of the light in them, or **count** them.
- **Leave it to instinct,** and the fish tends its own lamps. It starts to by itself if it's spotted twice before you've touched them.

A hunter that sees a patch for about two seconds lunges. The fish always gets away, but its clock starts again. The patch needn't be its fault: a plume of silt overhead can give away a fish whose lamps are perfect.

## Its rules
These are proved:
- **No packet goes missing.** In each color, those that were emitted equal those that are traveling, absorbed and gone, and the figures for the page's table add up in the same way. A tick of the light makes none, and brings none back. Only a cell at the edge counts any as gone. (light.stet, ledger.stet)
- **A packet's next cell touches its own.** (lattice.stet)
- **Red is lost before blue.** Whatever silt it holds, a cell passes on no greater a share of red than of green, or of green than of blue. Unless a body is in the cell, the shares that go straight on are strictly smaller. A cell that's full of a body passes on no share at all. (optics.stet)
- **A patch differs enough from its background.** In some color, it's darker than the light 34 columns away on both sides, or brighter than both, by over a fifth of that light plus 600 packets. Near a side of the sea, the last column stands in for that background. (sight.stet)
- **A hunter spots the fish only when its own eye sees a patch.** A lookout's suspicion rises by one at each tick that it sees one, and falls by one otherwise. At 60 it spots the fish if that's within 20 columns, and is fooled if not. If no column gets over a tenth more of any color than another, it finds nothing. (sight.stet, hunter.stet)
- The best time is never less than the current one. (score.stet)

These are only tested:
- How much light each cell really absorbs and scatters, and that each beam keeps to its direction. The proofs of the count would still hold if a cell absorbed too much.
- How much light the sky, the lamps and the jellyfish emit, and how an eye gathers it from the cells.
- That a full row of matched lamps erases the shadow, at five times of day and two depths, and that dim, bright, red or missing lamps don't.
- That the score counts the hunters' sightings, and all motion, input and advice.
- The picture and the words. site/src/app.tests opens the page with a GPU, and looks at the sky, the water, the animals, the lamps, the silt, the packets and the strip. That GPU is drawn in software, so the frame rate on a real one hasn't been measured.

The sunbeams, the ripples, the halos, the marine snow and the distant school are only painted, and aren't packets. No test looks for the first four. Hunters, jellyfish and fins cast no shadows.

## The code
It's all in site/src. The world runs on the CPU, in whole numbers where it counts packets, and the GPU draws it.

| For | Read |
|-|-|
| The rules | lattice, optics, light and sight |
| The world | world, and then sea, sky, fish, lamps, hunter, silt, jellies and hand |
| The shaders | paint/picture, which lists the layers |
| The page | app, game, panels and guide. report and ledger work out what they say |

Of Stet's parts for pages, it uses the look, icons and extra/data_table. It leaves extra/zoomable and extra/gestures, since a drag here moves things and never pans. It leaves toasts, dialogs, tooltips and shortcuts too, since everything that it has to say or offer stays in view on two panels.
