# Hiding in the Light

A hatchetfish hides from the hunters below it by glowing as brightly as the water above. This is a cutaway of its sea, in which packets of red, green and blue light pass from cell to cell in twelve directions. The strip along the bottom shows what an upward-looking eye receives, and marks each dark or bright patch. A day and a night take four minutes.

    stet run     # serves it at http://127.0.0.1:8080, for a browser that has WebGPU
    stet test    # runs the tests, some of which need Chromium
    stet prove   # proves the claims

## What you can do
- **Place lamps.** Tap a socket on the belly, or stroke along several. The panel has the same twelve sockets.
- **Tune them.** Sliders set their brightness and color, and a mark on each shows the water above the fish. The marks move with the hour, the depth and the weather.
- **Remember a setting,** which is the sockets and the three sliders, and **recall** it later, in any sea.
- **Pour silt** by pressing the water. It scatters light and casts a shadow of its own, which can fool a hunter.
- **Drag a cloud** over the sun, and watch the dimming sweep down to the deep. You can also **drag the fish** to another depth.
- **Cover a sun that's out of the picture.** A narrow window follows the fish. While the middle of the sun or moon is beyond a side, a button in the sky points to it, and sends the nearest cloud. That arrives within two seconds, and then drifts on. It goes no lower than a dragged one, so it can't cover a sun that's on the horizon. If the sun and the moon change places while it's on its way, it goes to the one that has just risen. If you take hold of it, or are already holding it, it stays with you.
- **Use the keyboard** for any of that. Tab to the sea, move the ring with the arrows, and hold Space to press.
- **Show the packets,** to see the cells and a sample of the light in them, or **count** them.
- **Leave it to instinct,** and the fish tends its own lamps. It starts to by itself if it's spotted twice before you've touched them.

A hunter that sees a patch for about two seconds lunges. The fish always gets away, but its clock starts again.

## Challenges
The page opens in free play, and "Challenges" lists five more seas, each with its aim and your record.

| Name | Seconds after dawn | Lamps | Brightness, green, red | You may only |
|-|-|-|-|-|
| First light | 62 | none | 50, 50, 50 | place, remove and tune lamps |
| Moonlight | 185 | twelve | 73, 74, 24 | tune them |
| Eight lamps | 62 | none | 73, 74, 24 | place, remove and tune them, with eight at most |
| Too dim | 62 | twelve | 48, 74, 24 | move clouds |
| Deep blue | 62 | twelve | 65, 62, 12 | drag the fish |

- **An attempt** has a fresh sea, with no silt and no instinct. Its meter rises by one at each tick that leaves the tally hidden, and a sighting empties it. You win at 450, and lose if it isn't full after 90 seconds. The sea then stops, and takes no more orders.
- **What you may not do has no effect.** A ninth lamp is refused, and a stroke places lamps in the order that it passes the sockets. In Deep blue, a press on the belly takes hold of the fish. The fish only waits under a pointer that could place a lamp or drag it, so it swims on in Moonlight and Too dim.
- **Free play waits,** and comes back as you left it, with its packets shown or not. Nothing in a challenge counts toward its score or Best. A running sea also waits while the list is open, and takes no orders. Opening the list or changing seas lets go of whatever you were holding.
- **A record** is a challenge's fastest win, in the sea's own time, rounded down to a tenth of a second. A tie isn't a new one. It's saved at the win, and two tabs keep the faster. A saved record counts as none if it can't be read, or isn't from 15 to 90 seconds, as every win is. If the browser refuses to save one, it lasts for the visit.

## Remember and Recall
There's one setting, and a new one replaces it. It follows you from sea to sea, and a reload forgets it.

- **"Remember"** keeps the lamps of the sea that's on show, whoever set them, even once an attempt has ended. It changes nothing in any sea, so it doesn't count as touching the lamps.
- **"Recall"** puts the sockets and the sliders back all at once, and changes nothing else. It counts as touching the lamps even if they were already that way, so instinct goes off and stays off. A win that used it can be a record.
- **A challenge's limits outrank a setting.** Moonlight takes just its sliders, and keeps all twelve lamps. If it has more than eight lamps, Eight lamps takes its sliders and the eight that are nearest the tail. The setting itself stays whole.
- **"Recall" is disabled** until there's a setting, in Too dim and Deep blue, where the lamps are stuck, and once an attempt has ended.
- **Both take their turn** among your other orders, so "Remember" has a lamp that you placed an instant before it, even if you then change seas at once.

## Its rules
A hunter knows only what reaches its eye. So any patch within 20 columns can give the fish away, even one that silt made over a fish whose lamps are perfect. Open water between two shadows can be a bright patch too, since they're its background when they're about 68 columns apart.

The best time is kept in the browser, so a new visit opens with the one that the panel last showed, even if that run was still going. With two tabs open the longer time is kept, and the other tab shows it after a reload. A saved time that can't be read counts as 0:00, and if the browser refuses to save, play goes on without a word. Only that and the records are saved: each visit opens on the same morning, with the same three lamps.

These are proved:
- **No packet goes missing.** In each color, those that were emitted equal those that are traveling, absorbed and gone. A tick of the light makes none, and brings none back. The world ticks its light once in every two steps, and otherwise only adds packets to it. Each figure for the page's table is the count of its own fate and its own color. (light.stet, world.stet, ledger.stet)
- **A tick moves each packet to a cell that touches its own.** A cell sends its straight share of each beam on in the same direction, and a twelfth of its scattered share in every direction. Just what it sends over an edge is gone, and the rest is absorbed. Nothing comes out of a cell that's full of a body. All three colors go through the same water. (light.stet, lattice.stet, sea.stet)
- **Red is lost before blue.** Whatever silt it holds, a cell passes on no greater a share of red than of green, or of green than of blue. So if no cell has more red than blue going any one way, the same is true after a tick. Equal flashes stay in that order for good, with at least as much red absorbed. Where no body is in the cell, a beam of 4,096 packets or more comes out with strictly less red. The same holds for red against green, and green against blue. (optics.stet, light.stet, sea.stet)
- **An eye receives only what's falling on it.** That's the packets in row 56 that are going straight down or steeply down, averaged over nine columns with the weights 1, 2, 3, 4, 5, 4, 3, 2, 1. The view that the hunters use is always that of the packets that are in the sea now, and a hunter only keeps watch while it's in that row. (sea.stet, world.stet, hunter.stet)
- **A patch differs enough from its background.** In some color, it's darker than the light 34 columns away on both sides, or brighter than both, by over a fifth of that light plus 600 packets. Near a side of the sea, the last column stands in for that background. If no column has over a tenth more of any color falling on it than another, there's no patch. (sight.stet, sea.stet)
- **A hunter spots the fish only when its own eye sees a patch.** On patrol, its suspicion rises by one at each tick that it sees one, and falls by one otherwise. At 60 it lunges, and its suspicion starts again. It has then spotted the fish if that's within 20 columns, and is fooled if not. Going by the places that they have in the sea, the patch is in the eye's own column, and a fish that's spotted is at most 21 cells to one side. (sight.stet, hunter.stet)
- **The score counts just those sightings,** one for each hunter. The clock starts again at a sighting and at no other time, and the visit's best time is the longest that it has reached. An order from the player only moves the hand, changes the lamps or sends a cloud, so none counts a sighting or undoes one. (world.stet, score.stet)
- **The verdict waits for a patch to last.** A tally runs from 0 to 30. At each tick it rises by one if there's a patch within 20 columns of the fish, and falls by one if not. The fish starts showing when it reaches 10, and is hidden again when it's back at 0. It opens at 30, and showing. So ten ticks in a row with a patch always leave the fish showing, and each state lasts at least ten ticks. (tally.stet, world.stet)
- **The panel is given that score, the fish's real lamps, and that verdict.** It says "Spotted!" for two seconds after a sighting, while the tally goes on beneath. Otherwise it says "Hidden" just while the tally has the fish hidden. The advice says that no patch gives it away just while the tally has it hidden, too. Its best time is the longer of this visit's and the one that it's told was saved. (report.stet)
- **A shorter time is never saved over a longer one.** The page reads the saved time first, and only writes one that's longer than that. What it writes reads back as the same time, and it saves nothing else but the records. (best_time.stet, app.stet)
- **Instinct leaves a player's lamps alone.** They're the player's once an order has changed one, until the switch hands them over. If nobody has touched them or the switch, instinct takes over at the second sighting, and they don't change until then. (world.stet)
- **An order changes only what it names.** One that a challenge forbids changes nothing, and free play forbids none. A socket on the panel changes its own lamp, a slider leaves the sockets alone, and the switch only changes who tends them. The hand changes no lamp unless it's stroking the belly, and never changes their tuning. The order to cover the sun marks one cloud as sent, and changes nothing else. No other cloud's middle is nearer to the sun or moon. (world.stet, sky.stet)
- **The inbox loses no order, and keeps them in turn.** It holds a release back until it has counted six steps since the press, so that a quick tap does something. For a change of sea, it gives up all that it has. (inbox.stet)
- **No order gets round a challenge's limits.** Whatever orders an attempt is given, it has no silt, and its lamps stay the player's. Eight lamps never has a ninth. Moonlight, Too dim and Deep blue keep all twelve, and the last two keep their tuning. A cloud is only ever held or sent in Too dim, the fish is only held in Deep blue, and the hand only moves what it holds. (attempt.stet, world.stet, hand.stet)
- **The meter goes by its own sea.** It rises by one at each tick that leaves the tally hidden, a sighting empties it even then, and otherwise it keeps its place. An attempt is won just when it's at 450, and lost just when it's short of that at step 5,400. After either, no step or order changes the attempt. (meter.stet, attempt.stet)
- **Nothing done in a challenge changes free play's sea.** No order, step or change of challenge touches it while it waits. Leaving it with no orders waiting only moves the hand, which lets go. A new attempt starts with its own lamps and nothing held, whatever orders were waiting. The score and the best time that the page is given are always free play's. (visit.stet, report.stet)
- **Remembering changes nothing in any sea.** It keeps the sockets and sliders of the sea that's on show. A visit starts with no setting, and no order, step, Recall or change of sea alters the one that it has. (visit.stet)
- **Recalling changes nothing but the lamps of the sea that's on show.** They become the player's, with the setting's sliders. Where lamps may be placed, they're just the setting's, or as many of them as the sea allows, counting from the tail. Free play and First light always get them all. With no setting, in Too dim or Deep blue, or once an attempt has ended, it changes nothing at all. It's an order like any other, so it can't get round a challenge's limits. (visit.stet, world.stet, lamps.stet)
- **A record comes only from a full meter, and a slower win never replaces a faster one.** The page reads a challenge's saved record first, and only writes a time that's faster, or that has no record to beat. What it writes reads back as that meter's time, rounded down to a tenth, and no two challenges or the best time share a key. (records.stet, app.stet)

The proofs stop at the values that the page is given, and say nothing about a step that panics. Indexes, the water's size and overflow are checked at run time wherever they aren't proved, so a count can't wrap around.

These are only tested:
- The sizes of a cell's shares, and the slope of each direction. The proofs would still hold if water absorbed too much of every color.
- Which cells the fish and the silt fill, and that a hunter stays in the sea and goes back on patrol.
- How much light the sky, the lamps and the jellyfish emit, and which way it leans.
- That the whole live sea absorbs a larger share of its red than of its blue. A sunset and the violet jellyfish emit more red than some other color, so the proof doesn't cover it.
- That a full row of matched lamps erases the shadow of a fish that keeps still, at five times of day and two depths, and that dim, bright, red or missing lamps don't.
- When and where the sun's button shows, that the cloud arrives in time, and that the hand wins.
- That the page loads the best time as it opens, and saves each one that it shows. A browser has no lock on its storage, so the proof doesn't cover another tab's write between the read and the save.
- That each challenge can be won, and is lost if it's left alone. Its opening hour, the order in which a stroke places lamps, and that a pointer can't stop the fish in Moonlight or Too dim.
- That the sea waits while the list is open, that a pointer or a slider lets go when the sea changes, and that a challenge fits a phone.
- That the "Remember" and "Recall" buttons do those two things, by pointer or keyboard, when "Recall" is disabled, and that a reload forgets the setting. That dawn comes to Moonlight with 0:35 left.
- That the page hands each win to its own challenge's records, which records it lists, and when it calls one new. As with the best time, the proof doesn't cover another tab's write between the read and the save.
- All motion, which order a pointer, a key or a control gives, which lamps a stroke passes, how instinct tunes the lamps, which fault the advice names, and where the strip's labels go.
- The picture and the words, including the score and the table as they're shown. site/src/app.tests opens the page with a GPU, and looks at the sky, the water, the animals, the lamps, the silt, the packets and the strip. That GPU is drawn in software, so the frame rate on a real one hasn't been measured.

The sunbeams, the ripples, the halos, the marine snow and the distant school are only painted, and aren't packets. Hunters, jellyfish and fins cast no shadows.

## The code
It's all in site/src. The world runs on the CPU, in whole numbers where it counts packets, and the GPU draws it.

| For | Read |
|-|-|
| The rules | lattice, optics, light, sight and tally. light_proofs has only lemmas |
| The world | world, and then sea, sky, fish, lamps, hunter, silt, jellies and hand |
| The challenges | challenge, limits, meter and attempt. visit holds free play, the attempt and the remembered setting |
| The shaders | paint/picture, which lists the layers |
| The page | app, game, panels, challenge_panels and guide. inbox holds the player's orders. report and ledger work out what they say. best_time and records keep times in the browser |

Of Stet's parts for pages, it uses the look, icons, extra/data_table and, for the list of challenges, widgets/dialog. It leaves extra/zoomable and extra/gestures, since a drag here moves things and never pans. It leaves toasts and tooltips too, since everything else that it has to say or offer stays in view. An attempt's outcome isn't a toast or a dialog, since it has to last as long as the stopped sea, and leave the panel's buttons in reach. It leaves shortcuts, which runs a command when a key goes down, since Space here has to be held and let go. It uses Storage directly in place of storage.slot, so that a claim can compare each write with what was there.
