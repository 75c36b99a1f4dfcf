# Hiding in the Light

A hatchetfish hides from the hunters below it by glowing as brightly as the water above. This is a cutaway of its sea, in which packets of red, green and blue light pass from cell to cell in twelve directions. The strip along the bottom shows what an upward-looking eye receives, and marks each dark or bright patch. A day and a night take four minutes.

    stet run     # serves it at http://127.0.0.1:8080, for a browser that has WebGPU
    stet test    # runs the tests, some of which need Chromium. --scripts adds the one in test/
    stet prove   # proves the claims

## What you can do
- **Place lamps.** Tap a socket on the belly, or stroke along several. The panel has the same twelve sockets.
- **Tune them.** Sliders set their brightness and color, and a mark on each shows the water above the fish. The marks move with the hour, the depth and the weather.
- **Remember a setting,** which is the sockets and the three sliders, and **recall** it later, in any sea.
- **Pour silt** by pressing the water. It scatters light and casts a shadow of its own, which can fool a hunter.
- **Drag a cloud** over the sun, and watch the dimming sweep down to the deep. You can also **drag the fish** to another depth.
- **Cover a sun that's out of the picture.** A narrow window follows the fish. While the middle of the sun or moon is beyond a side, a button in the sky points to it, and sends the nearest cloud. That arrives within two seconds, and then drifts on. It goes no lower than a dragged one, so it can't cover a sun that's on the horizon. If the sun and the moon change places while it's on its way, it goes to the one that has just risen. If you take hold of it, or are already holding it, it stays with you.
- **Use the keyboard** for any of that. Tab to the sea, move the ring with the arrows, and hold Space to press.
- **Show the packets,** to see the cells and a sample of the light in them, or **count** them.
- **Leave it to instinct,** and the fish tends its own lamps. It starts to by itself if it's spotted twice before you've touched them.

A hunter that sees a patch for about two seconds lunges. The fish always gets away, but its clock starts again.

## Challenges
The page opens in free play, and "Challenges" lists five more seas, each with its aim and your record.

| Name | Seconds after dawn | Lamps | Brightness, green, red | You may only |
|-|-|-|-|-|
| First light | 62 | none | 50, 50, 50 | place, remove and tune lamps |
| Moonlight | 185 | twelve | 73, 74, 24 | tune them |
| Eight lamps | 62 | none | 73, 74, 24 | place, remove and tune them, with eight at most |
| Too dim | 62 | twelve | 48, 74, 24 | move clouds |
| Deep blue | 62 | twelve | 65, 62, 12 | drag the fish |

- **An attempt** has a fresh sea, with no silt and no instinct. Its meter rises by one at each tick that leaves the tally hidden, and a sighting empties it. You win at 450, and lose if it isn't full after 90 seconds. The sea then stops, and takes no more orders.
- **What you may not do has no effect.** A ninth lamp is refused, and a stroke places lamps in the order that it passes the sockets. In Deep blue, a press on the belly takes hold of the fish. The fish only waits under a pointer that could place a lamp or drag it, so it swims on in Moonlight and Too dim.
- **Free play waits,** and comes back as you left it, with its packets shown or not. Nothing in a challenge counts toward its score or Best. A running sea also waits while the list is open, and takes no orders. Opening the list or changing seas lets go of whatever you were holding.
- **It fits an upright window** of 360 by 640 or more, without scrolling. The picture gets shorter if the lamp panel needs the room, and the guide may be below them. The page goes back to its top as an attempt starts in an upright window, or the window is turned upright.
- **A press only counts if its control was on the screen.** Once you've left the list or chosen a sea, a press on what's still showing does nothing, however long the next sea takes to appear. That sea's controls work within half a second of its appearing.
- **A record** is a challenge's fastest win, in the sea's own time, rounded down to a tenth of a second. A tie isn't a new one. It's saved at the win, and two tabs keep the faster. A saved record counts as none if it can't be read, or isn't from 15 to 90 seconds, as every win is. If the browser refuses to save one, it lasts for the visit.

## Remember and Recall
There's one setting, and a new one replaces it. It follows you from sea to sea, and a reload forgets it.

- **"Remember"** keeps the lamps of the sea that's on show, whoever set them, even once an attempt has ended. It changes nothing in any sea, so it doesn't count as touching the lamps.
- **"Recall"** puts the sockets and the sliders back all at once, and changes nothing else. It counts as touching the lamps even if they were already that way, so instinct goes off and stays off. A win that used it can be a record.
- **A challenge's limits outrank a setting.** Moonlight takes just its sliders, and keeps all twelve lamps. If it has more than eight lamps, Eight lamps takes its sliders and the eight that are nearest the tail. The setting itself stays whole.
- **"Recall" is disabled** until there's a setting, in Too dim and Deep blue, where the lamps are stuck, and once an attempt has ended.
- **Both take their turn** among your other orders, so "Remember" has a lamp that you placed an instant before it, even if you then change seas at once.

## Its rules
A hunter knows only what reaches its eye. So any patch within 20 columns can give the fish away, even one that silt made over a fish whose lamps are perfect. Open water between two shadows can be a bright patch too, since they're its background when they're about 68 columns apart.

The sea keeps its width, so in a wide window the picture fades out at its sides, into the page's plain dark. A press there does nothing, though a drag can go on across it. A press on one of the fish's fins counts as one on the water.

A patch that's at least ten columns wide has a label, while any of it is in the picture. Labels keep the order of their patches, each as near to its own as there's room for, and those that crowd each other give way equally. If they can't all fit, whole labels are left out, beginning with the narrowest patch's.

Changing the window's size lets go of whatever you were holding, in the picture or on the panel. So turning a phone never places or removes a lamp, or drags or pours anywhere new.

The best time is kept in the browser, so a new visit opens with the one that the panel last showed, even if that run was still going. With two tabs open the longer time is kept, and the other tab shows it after a reload. A saved time that can't be read counts as 0:00, and if the browser refuses to save, play goes on without a word. Only that and the records are saved: each visit opens on the same morning, with the same three lamps.

### What's proved
A *step* is a sixtieth of a second. The light moves at every second step, which is called a *tick*. An *order* is one thing that you ask of a sea, such as a press or a slider's new value.

The light:
- **No packet goes missing.** In each color, the packets that were emitted equal those that are traveling, absorbed and gone. Only a tick moves a packet or takes one away, and it makes none and brings none back. Each figure in "Count the packets" is the count of its own fate and color. (light.stet, world.stet, ledger.stet)
- **A tick moves each packet to a cell that touches its own.** A cell passes a share of each beam straight on, and scatters another share equally in all twelve directions. What crosses an edge is gone, and the rest is absorbed. No light gets through a cell that a body fills. All three colors go through the same water. (light.stet, lattice.stet, sea.stet)
- **Red is lost before green, and green before blue.** However much silt a cell holds, it passes on no greater a share of red than of green, or of green than of blue. So a flash with equal amounts of each never has more red than green anywhere, or more green than blue. Where no body is in the way, a beam of 4,096 of its packets or more comes out of a cell with less red than green, and less green than blue. (optics.stet, light.stet, sea.stet)

The hunters:
- **An eye receives only the light that's falling on it now.** That's the packets in row 56, where the hunters keep watch, that are going straight down or steeply down. It averages nine columns, and the nearer ones count for more. (sea.stet, world.stet, hunter.stet)
- **A patch differs enough from its background,** which is the light 34 columns away on each side, or at the sea's edge if that's nearer. In some color, a patch is darker than both sides or brighter than both, by over a fifth of their light plus 600 packets. Light that's even to within a tenth has no patch. (sight.stet, sea.stet)
- **A hunter spots the fish only when its own eye sees a patch.** On patrol, its suspicion rises by one at each tick that it sees one, and falls by one otherwise. At 60 it lunges, and its suspicion starts again. That's a *sighting* if the fish is within 20 columns, and otherwise the hunter was fooled. (sight.stet, hunter.stet)
- **The score counts just those sightings,** one for each hunter. "Unseen for" starts again at a sighting and at no other time. "Best" is the longest that it has reached, or the saved time if that's longer. No order counts a sighting or undoes one. (world.stet, score.stet, report.stet)
- **The verdict waits for a patch to last.** A tally runs from 0 to 30. At each tick it rises by one if there's a patch within 20 columns of the fish, and falls by one if not. The fish is "Showing" when it reaches 10, and "Hidden" when it's back at 0. It opens at 30. So ten ticks in a row with a patch always leave the fish showing, and each state lasts at least ten ticks. (tally.stet, world.stet)
- **The panel is given the real score, lamps and verdict.** The verdict is "Spotted!" for two seconds after a sighting, and otherwise goes by the tally. The advice says that no patch gives the fish away just while the tally has it hidden, though the proof doesn't follow the advice all the way to the panel. (report.stet)
- **No label on the strip overlaps another,** or leaves their row, going by the widths that were measured. If there's room for them all, none is left out and they keep their order. (labels.stet)

Your orders:
- **Instinct leaves your lamps alone.** They're yours once you've changed one, until you switch instinct on. If you've touched neither them nor the switch, they don't change until the second sighting, when instinct takes over. (world.stet)
- **An order changes only what it names.** A socket on the panel changes only its own lamp, a slider leaves the sockets alone, and the switch only changes who tends the lamps. A press or a drag in the picture never tunes them, and changes no socket unless it's taken as a stroke along the belly. The sun's button only sends one cloud, the nearest. Free play forbids no order, and one that a challenge forbids changes nothing. (world.stet, sky.stet)
- **Orders wait their turn, and the queue loses none.** It holds a release back for six steps after the press, to give a quick tap time to act. When you change seas, it hands over all that are waiting. (inbox.stet)
- **Remembering changes nothing in any sea.** It keeps the sockets and sliders of the sea that's on show. A visit starts with no setting, and only "Remember" changes it. (visit.stet)
- **Recalling changes nothing but the lamps of the sea that's on show.** They become yours, with the setting's sliders. Free play and First light get exactly its sockets too. A sea that has room for fewer lamps gets those nearest the tail. With no setting, in Too dim or Deep blue, or once an attempt has ended, it changes nothing at all. (visit.stet, world.stet, lamps.stet)

The challenges, and what's saved:
- **No order gets round a challenge's limits,** and nor does "Recall". An attempt has no silt and no instinct. Eight lamps never has a ninth. Moonlight, Too dim and Deep blue keep all twelve, and the last two keep their tuning. You can move a cloud only in Too dim, and drag the fish only in Deep blue. This doesn't rule out stopping the fish by resting a pointer on it, which First light and Eight lamps allow. (attempt.stet, world.stet, hand.stet)
- **Only hiding fills the meter.** It rises by one at each tick that leaves the tally hidden, a sighting empties it even then, and otherwise it keeps its place. You win just when it's at 450, and lose just when it's short of that at 90 seconds. After either, no step or order changes the attempt. (meter.stet, attempt.stet)
- **Nothing done in a challenge changes free play's sea,** or the score and best time that the panel is given. Leaving free play only lets go of what you were holding, if no orders are waiting. A new attempt always starts with its own lamps, and nothing held. (visit.stet, report.stet)
- **A shorter best time is never saved over a longer one.** The page reads the saved time first, and only writes a longer one, which reads back as the same time. It saves nothing else but the records. (best_time.stet, app.stet)
- **A record comes only from a full meter, and a slower win never replaces a faster one.** The page reads the saved record first, and only writes if there's none or the win is faster. That reads back as the win's time, rounded down to a tenth. Each record is saved apart from the others, and from the best time. (records.stet, app.stet)

These rules share some gaps:
- **They don't cover how the parts are joined up.** It's only tested that a click, a key or a press gives the right order, that the page shows what it's given, and that each step and order reaches the sea that's on show. That includes orders that are still waiting when you change seas.
- **They say what a challenge forbids, and little of what it allows.** It's only tested that Eight lamps takes as many as eight, by hand or by "Recall", and that you can do all that the table lists.
- **Two tabs could save at the same instant.** A browser has no lock on its storage, so a best time or a record can be lost if another tab saves it between this one's read and its write.
- **They say nothing about a step that crashes.** Indexes, the water's size and overflow are checked as it runs wherever they aren't proved, so a count can't wrap around.

### What's only tested
- The sizes of a cell's shares, and the slope of each direction. The proofs would still hold if water absorbed too much of every color.
- Which cells the fish and the silt fill, and that a hunter stays in the sea and goes back on patrol.
- How much light the sky, the lamps and the jellyfish emit, and which way it leans.
- That the whole live sea absorbs a larger share of its red than of its blue. A sunset and the violet jellyfish emit more red than some other color, so the proof doesn't cover it.
- That a full row of matched lamps erases the shadow of a fish that keeps still, at five times of day and two depths, and that dim, bright, red or missing lamps don't.
- When and where the sun's button shows, that the cloud arrives in time, and that taking hold of it stops it.
- That the page loads the best time as it opens, and saves each one that it shows.
- That each challenge can be won, and is lost if it's left alone. Its opening hour and lamps, the order in which a stroke places lamps, and that a pointer can't stop the fish in Moonlight or Too dim.
- That the sea waits while the list is open, that a pointer or a slider lets go when the sea or the window's size changes, and that a challenge fits an upright window.
- That a press does nothing to a control that has yet to appear. test/slow_phone.py tries that on a real clock, in a Chromium that's slowed four times.
- That the "Remember" and "Recall" buttons do those two things, by pointer or keyboard, when "Recall" is disabled, and that a reload forgets the setting. That dawn comes to Moonlight with 0:35 left.
- That the page hands each win to its own challenge's records, which records it lists, and when it calls one new.
- All motion, what a press takes hold of, which lamps a stroke passes, where the sliders' marks go, how instinct tunes the lamps, and which fault the advice names.
- Measuring the strip's labels, how near each is to its patch, which are left out when they don't all fit, and that they keep clear of the caption.
- The picture and the words, including the score and the table as they're shown. site/src/app.tests opens the page with a GPU, and looks at the sky, the water, the animals, the lamps, the silt, the packets, the strip and the dark beside the sea. That GPU is drawn in software, so the frame rate on a real one hasn't been measured.

The sunbeams, the ripples, the halos, the marine snow and the distant school are only painted, and aren't packets. Hunters, jellyfish and fins cast no shadows.

## The code
It's all in site/src. The world runs on the CPU, in whole numbers where it counts packets, and the GPU draws it.

| For | Read |
|-|-|
| The rules | lattice, optics, light, sight and tally. light_proofs has only lemmas |
| The world | world, and then sea, sky, fish, lamps, hunter, silt, jellies and hand |
| The challenges | challenge, limits, meter and attempt. visit holds free play, the attempt and the remembered setting |
| The shaders | paint/picture, which lists the layers |
| The page | app, game, panels, challenge_panels, strip_labels and guide. presses turns away those that were made blind, and inbox holds the player's orders. report and ledger work out what they say, and labels where the strip's go. best_time and records keep times in the browser |

Of Stet's parts for pages, it uses the look, icons, extra/data_table and, for the list of challenges, widgets/dialog. It leaves extra/zoomable and extra/gestures, since a drag here moves things and never pans. It leaves toasts and tooltips too, since everything else that it has to say or offer stays in view. An attempt's outcome isn't a toast or a dialog, since it has to last as long as the stopped sea, and leave the panel's buttons in reach. It leaves shortcuts, which runs a command when a key goes down, since Space here has to be held and let go. It uses Storage directly in place of storage.slot, so that a claim can compare each write with what was there.
