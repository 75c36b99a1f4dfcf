# Hiding in the Light

This is a game about camouflage, which you play in a browser. A hatchetfish hides from the hunters below it by glowing as brightly as the water above. You place and tune the lamps on its belly to erase its shadow, while silt, clouds and the hour change the light. A strip along the bottom of the picture shows what an upward-looking eye receives, and marks each dark or bright patch.

## Hide your first fish
You need Stet, and a browser that has WebGPU.

1. Run `stet run` in this folder, and open http://127.0.0.1:8080. The panel says "Showing", and the strip has a "dark patch" under the fish.
2. The panel has a row of twelve round sockets, and three of them are lit. Click the other nine.
3. Drag each of the three sliders to the small mark above it, which shows the water above the fish.
4. Within a few seconds, the panel says "Hidden". The marks move with the hour, the depth and the weather, so follow them to stay that way.

## What else you can do
- **Place lamps in the picture.** Tap a socket on the belly, or stroke along several.
- **Pour silt** by pressing the water. It scatters light and casts a shadow of its own, which can fool a hunter.
- **Drag a cloud** over the sun, and watch the dimming sweep down to the deep. You can also **drag the fish** to another depth.
- **Use the keyboard** for any of that. Tab to the sea, move the ring with the arrows, and hold Space to press.
- **Show the packets** of light, to see the sea's cells and a sample of what's in them, or **count** them.
- **Leave it to instinct,** and the fish tends its own lamps.
- **Remember** a *setting*, which is the sockets and the three sliders, and **recall** it later, in any sea.
- **Take a challenge.** The page opens in *free play*, and "Challenges" lists five more seas, each with its aim and your record.

## The rules
The sea is a grid of cells, 176 columns wide, through which packets of red, green and blue light pass in twelve directions. It moves in *steps* of a sixtieth of a second. The light moves at every second step, which is called a *tick*. An *order* is one thing that you ask of a sea, such as a press or a slider's new value.

Each rule is either proved for every input, in the modules that follow it in parentheses, or only tested.

### The light
These are proved:
- **No packet goes missing.** In each color, the packets that were emitted equal those that are traveling, absorbed and gone. Only a tick moves a packet or takes one away, and it makes none and brings none back. Each figure in "Count the packets" is the count of its own fate and color. (light, world, ledger)
- **A tick moves each packet to a cell that touches its own.** A cell passes a share of each beam straight on, and scatters another share equally in all twelve directions. What crosses an edge is gone, and the rest is absorbed. No light gets through a cell that a body fills. All three colors go through the same water. (light, lattice, sea)
- **Red is lost before green, and green before blue.** However much silt a cell holds, it passes on no greater a share of red than of green, or of green than of blue. So a flash with equal amounts of each never has more red than green anywhere, or more green than blue. Where no body is in the way, a beam of 4,096 of its packets or more comes out of a cell with less red than green, and less green than blue. (optics, light, sea)

These are only tested:
- **A day and a night take four minutes.** The sky, the lamps and the jellyfish emit light. How much they emit and which way it leans aren't proved, and nor are the sizes of a cell's shares or the slope of each direction.
- **The whole sea absorbs a larger share of its red than of its blue.** The proof doesn't cover that, since a sunset and the violet jellyfish emit more red than some other color.
- **The fish and the silt cast shadows,** by the cells that they fill. Hunters, jellyfish and fins cast none. The sunbeams, the ripples, the halos, the marine snow and the distant school are only painted, and aren't packets.
- **A full row of matched lamps erases the shadow** of a fish that keeps still, at five times of day and two depths. Dim, bright, red or missing lamps don't.

### Being seen
These are proved:
- **An eye receives only the light that's falling on it now.** That's the packets in row 56, where the hunters keep watch, that are going straight down or steeply down. It averages nine columns, and the nearer ones count for more. (sea, world, hunter)
- **A patch differs enough from its background,** which is the light 34 columns away on each side, or at the sea's edge if that's nearer. In some color, a patch is darker than both sides or brighter than both, by over a fifth of their light plus 600 packets. Light that's even to within a tenth has no patch. (sight, sea)
- **A hunter spots the fish only when its own eye sees a patch.** On patrol, its suspicion rises by one at each tick that it sees one, and falls by one otherwise. At 60, or after two seconds of a steady patch, it lunges and its suspicion starts again. That's a *sighting* if the fish is within 20 columns, and otherwise the hunter was fooled. (sight, hunter)
- **The score counts just those sightings,** one for each hunter. "Unseen for" starts again at a sighting and at no other time. "Best" is the longest that it has reached, or the saved time if that's longer. No order counts a sighting or undoes one. (world, score, report)
- **The verdict waits for a patch to last.** A *tally* runs from 0 to 30, and opens at 30. At each tick it rises by one if there's a patch within 20 columns of the fish, and falls by one if not. The fish is "Showing" when it reaches 10, and "Hidden" when it's back at 0. So ten ticks in a row with a patch always leave the fish showing, and each state lasts at least ten ticks. (tally, world)
- **The panel is given the real score, lamps and verdict.** The verdict is "Spotted!" for two seconds after a sighting, and otherwise goes by the tally. The advice says that no patch gives the fish away just while the tally has it hidden. (report)

These are only tested:
- **A hunter knows only what reaches its eye.** So a patch that silt made can give away a fish whose lamps are perfect. Open water can be a bright patch too, if two shadows that are about 68 columns apart are its background.
- **The fish always gets away** from a lunge, and the hunter stays in the sea and goes back on patrol. No motion is proved.
- **While the fish is showing, the advice names the likeliest fault.** Where the sliders' marks go isn't proved either.

### Your orders
These are proved:
- **An order changes only what it names.** A socket on the panel changes only its own lamp, a slider leaves the sockets alone, and the instinct switch only changes who tends the lamps. A press or a drag in the picture never tunes them, and changes no socket unless it's taken as a stroke along the belly. Free play forbids no order. (world, order)
- **Instinct leaves your lamps alone.** They're yours once you've changed one, until you switch instinct on. If you've touched neither them nor the switch, they don't change until the second sighting, when instinct takes over. How it tunes them is only tested. (world)
- **Orders wait their turn, and the queue loses none.** It holds a release back for six steps after the press, to give a quick tap time to act. When you change seas, it hands over all that are waiting. (inbox)
- **The sun's button sends just one cloud, the nearest.** (world, sky)

These are only tested:
- **A press acts on what's under it.** A fin counts as water. A stroke places lamps in the order that it passes the sockets. The fish waits under a pointer that could place a lamp or drag it, and under no other, so it swims on in Moonlight and Too dim.
- **The sun's button shows while the middle of the sun or moon is beyond a side** of the picture, and points to it. The cloud arrives within two seconds, and then drifts on. It goes no lower than a dragged one, so it can't cover a sun that's on the horizon. If the sun and the moon change places while it's on its way, it goes to the one that has just risen. If you take hold of it, or are already holding it, it stays with you.
- **You let go of whatever you're holding** when the list of challenges opens, the sea changes or the window changes size. That goes for the panel as well as the picture. So turning a phone never places or removes a lamp, or drags or pours anywhere new.
- **A press only counts if its control was on the screen.** Once you've left the list, chosen a sea or changed the window's size, a press on what's still showing does nothing, however long the screen takes to catch up. The same goes for a press as the first panel appears. The new controls work within half a second of appearing.

### Challenges
| Name | Seconds after dawn | Lamps | Brightness, green, red | You may only |
|-|-|-|-|-|
| First light | 62 | none | 50, 50, 50 | place, remove and tune lamps |
| Moonlight | 185 | twelve | 73, 74, 24 | tune them |
| Eight lamps | 62 | none | 73, 74, 24 | place, remove and tune them, with eight at most |
| Too dim | 62 | twelve | 48, 74, 24 | move clouds |
| Deep blue | 62 | twelve | 65, 62, 12 | drag the fish |

One try at a challenge is an *attempt*. These are proved:
- **Each attempt starts afresh,** with its challenge's own lamps and nothing held. It never has silt or instinct. (visit, attempt)
- **No order gets round the table's last column,** and one that's forbidden changes nothing. So a ninth lamp is refused. That doesn't rule out stopping the fish with a resting pointer. (attempt, world, hand)
- **Only hiding fills the meter.** It rises by one at each tick that leaves the tally hidden, a sighting empties it even then, and otherwise it keeps its place. You win just when it's at 450, and lose just when it's short of that at 90 seconds. After either, no step or order changes the attempt. (meter, attempt)
- **Free play waits, and comes back as you left it.** Nothing done in a challenge changes its sea, or the score and best time that the panel is given. If no orders are waiting, leaving it changes nothing but what you were holding. (visit, report)

These are only tested:
- **Each challenge opens as the table says, and allows all that it lists.** Each can be won, and is lost if it's left alone. Dawn comes to Moonlight with 0:35 left. In Deep blue, a press on the belly takes hold of the fish.
- **A sea waits while the list is open,** and takes no orders.
- **"Show the packets" stays as it was** when an attempt starts, and free play gets its own choice back.

### Remember and Recall
These are proved:
- **There's one setting, which follows you from sea to sea.** A visit starts with none, and only "Remember" changes it. (visit)
- **"Remember" keeps the lamps of the sea that's on show,** whoever set them, even once an attempt has ended. It changes nothing in any sea, so it doesn't count as touching the lamps. (visit)
- **"Recall" puts them back all at once, and changes nothing else.** They become yours even if they were already that way, so instinct goes off and stays off. Free play and First light get exactly the setting. (visit, world, lamps)
- **A challenge's limits outrank a setting.** Moonlight takes just its sliders, and keeps all twelve lamps. If it has more than eight lamps, Eight lamps takes its sliders and those that are nearest the tail. With no setting, in Too dim or Deep blue, or once an attempt has ended, "Recall" changes nothing at all. (visit, lamps)

These are only tested:
- **The "Recall" button is disabled** in those last cases, and a reload forgets the setting. Eight lamps takes as many as eight from it, and a win that used it can be a record.
- **Both take their turn** among your other orders, so "Remember" has a lamp that you placed an instant before it, even if you then change seas at once.

### What's saved
A *record* is a challenge's fastest win, in the sea's own time, rounded down to a tenth of a second. These are proved:
- **The browser saves only the best time and the records,** each apart from the others. (app, records)
- **A shorter best time is never saved over a longer one.** The page reads the saved time first, and only writes a longer one, which reads back as the same time. (best_time)
- **A record comes only from a full meter, and neither a slower win nor a tie replaces it.** The page reads the saved record first, and what it writes reads back as the win's time. (records)

These are only tested:
- **Each visit opens on the same morning,** with the same three lamps, and the best time that the panel last showed, even if that run was still going.
- **A record is saved at the win,** under its own challenge. It's then listed, and called new unless it's a tie.
- **Two tabs keep the better time.** The other tab shows that best time after a reload.
- **A saved best time that can't be read counts as 0:00.** A saved record counts as none if it can't be read, or isn't from 15 to 90 seconds, as every win is.
- **If the browser refuses to save,** play goes on without a word, and a record lasts for the visit.

### The window
This is proved:
- **No label on the strip overlaps another,** or leaves their row, going by the widths that were measured. If there's room for them all, none is left out and they keep their order. (labels)

These are only tested:
- **A patch that's at least ten columns wide has a label,** while any of it is in the picture. Each is as near to its patch as there's room for, and clear of the caption, and those that crowd each other give way equally. If they can't all fit, whole labels are left out, beginning with the narrowest patch's, and the rest keep their order.
- **The sea keeps its width.** A narrow window follows the fish. In a wide one, the picture fades out at the sea's sides, into the page's plain dark. A press there does nothing, though a drag can go on across it.
- **An attempt fits an upright window** of 360 by 640 or more, without scrolling. The picture gets shorter if the lamp panel needs the room, and the guide may be below them. The page goes back to its top as an attempt starts in an upright window, or the window is turned upright.
- **Below 15 frames a second, the sea runs slowly,** and lost time isn't made up.

## What the proofs leave out
- **They don't cover how the parts are joined up.** It's only tested that a click, a key or a press gives the right order, and that each step and order reaches the sea that's on show, even an order that's still waiting when you change seas. The picture and the words are only tested too.
- **Two tabs could save at the same instant.** A browser has no lock on its storage, so a best time or a record can be lost if another tab saves it between this one's read and its write.
- **They say nothing about a step that crashes.** Indexes, the water's size and overflow are checked as it runs wherever they aren't proved, so a count can't wrap around.

## The code
`stet prove` proves the claims. `stet test` runs the tests, many of which need Chromium, and takes about half an hour. Their GPU is drawn in software, so the frame rate on a real one hasn't been measured. `--scripts` adds test/slow_phone.py, which taps the page on a real clock, in a Chromium that's slowed four times.

The styles are in site/style.css, and the rest is in site/src. The world runs on the CPU, in whole numbers where it counts packets, and the GPU draws it.

| For | Read |
|-|-|
| The light, and what an eye makes of it | lattice, optics, light, sight and tally. light_proofs has only lemmas |
| The world | world, and then order, timing, sea, sky, fish, body, lamps, hunter, silt, jellies, hand and score |
| The challenges | challenge, limits, meter and attempt. visit holds free play, the attempt and the remembered setting |
| The loop | game, which runs each frame. pace says how many steps that takes, display has the canvas and the GPU, and seas has the change from one sea to the next |
| Input | presses turns away those that were made blind, and pointer makes orders of those in the picture. requests queues them in an inbox |
| What's saved | saved_times, which calls best_time and records |
| The views | app, panels, challenge_panels, strip_labels and guide. report and ledger work out what they say, and labels where the strip's go |
| The shaders | paint/picture, which lists the layers. camera says which part of the sea they show |
| The tests | The .tests file beside each module. page_helpers and sea_helpers have what they share |

Of Stet's parts for pages, it uses the look, icons, extra/data_table and, for the list of challenges, widgets/dialog. It leaves extra/zoomable and extra/gestures, since a drag here moves things and never pans. It leaves toasts and tooltips too, since everything else that it has to say or offer stays in view. An attempt's outcome isn't a toast or a dialog, since it has to last as long as the stopped sea, and leave the panel's buttons in reach. It leaves shortcuts, which runs a command when a key goes down, since Space here has to be held and let go. It uses Storage directly in place of storage.slot, so that a claim can compare each write with what was there.
