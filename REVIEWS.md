# Reviews

## 2027-01-09, at 898e74f
I found one bug, a small one.

**Tried in Chromium:** windows from 320 by 568 to 2560 by 950, double clicks, 25 retries, 150 random steps, a canceled touch, a hidden tab, a GPU lost during a change of sea, a refused save, and the packet counts from morning to dusk, which add up. **Tried on the world alone:** three eight-minute runs of random orders, each challenge played as its hint says, early and late, and the sun's button at every second near dusk and dawn. Nothing panicked, and each hint can win. I didn't try a real GPU, another browser, or two tabs saving at the same instant.

### Bug: in a wide window, pressing the water near either side pours no silt
- **Input.** Open free play at 844 by 390, which is a phone on its side. Hold a finger or the mouse on the water for two seconds, 90 pixels from the top and 100 from the left.
- **Right answer.** Silt appears there, as it does 250 pixels from the left. README.md says "Pour silt by pressing the water", and so does the page's guide. The water is drawn right across the window, with nothing to mark a part that can't be used.
- **What it did.** Nothing appeared, and the absorbed counts were just those of a sea that was left alone. Presses at 195 and 650 pixels from the left pour, but those at 60, 185, 660 and 780 don't, so about 45% of the water is dead. It also happens 100 pixels from the left at 1920 by 800, and 300 from the left at 2560 by 950.

### For the owner to decide
README.md names each of these gaps, so I haven't counted them as bugs.
1. **Should a resting pointer stop the fish in First light and Eight lamps?** It's a way to a better record that isn't among the things that "you may only" do. In Eight lamps, lamps 1, 3, 4, 6, 7, 9, 10 and 12 at 82, 74, 24, set five seconds in, win in 32.8 seconds. With the mouse then left on the fish, they win in 23.3.
2. **Should "Recall" say when it drops lamps?** Remember twelve at 86, 74, 24, and recall them in Eight lamps. It places lamps 1 to 8 without a word, which leaves the head bare, and loses. The ticket has the sockets put back "as they were remembered".
3. **Should a record that couldn't be saved say so?** With storage full, a win in First light showed "A new record!" and was listed. After a reload it was gone, though there had been room again for the last seconds of the visit.
4. **Should a swimming fish with perfect lamps be called "Showing"?** Hiding is promised only for one that keeps still. With twelve lamps, no silt and the sliders put on their marks at every step, it was "Showing" for 63 seconds out of 480, though never spotted.
5. **Should the sun's button be offered when it can't work?** A sent cloud takes away 55% of the light for most of the day. From 165 to 169 seconds after dawn, and from 237 to 239, it takes away under 10%. At 390 by 844 the button is still there at dusk.
6. **Is it fast enough?** With nothing drawn, `stet profile` gave 23 ms a frame here, or 43 frames a second, and 0.7 seconds to make a sea. A slow phone may fall behind, and pause at each "Try again".

## 2027-01-09, a second look, at 1cf9a93
I found four more bugs. The first loses the remembered setting, and the rest are small. None is in the light, the hunters or the records.

**Tried in Chromium:** the built page on a real clock, at full speed and four times slower, and 5, 30 and 144 frames a second. Also tall windows, a phone that's turned mid-press, quick taps along the sockets, a finger on a slider against instinct, a drag across a panel, high-contrast colors, long packet counts at 320 pixels wide, and memory over twelve changes of sea. **Tried on the world alone:** an hour of instinct, a clock that's 30 days on, 40 seconds of silt at each side of the sea, matched lamps on a fish held at 72 places and hours, and Deep blue with the fish held elsewhere or shaken to and fro, which doesn't win. Nothing panicked. I didn't try a real phone, a real GPU or another browser.

### Bug 1: on a slow phone, a second tap on the list can replace the remembered setting
- **Input.** Open the built page at 390 by 844, with a touch screen and Chromium's CPU throttling at 4. Place lamp 1, and press "Remember". Open "Challenges", and tap Deep blue, 100 pixels from the left and 669 from the top. The list is still showing a second later, so tap there again. Then choose "Free play", and press "Recall".
- **Right answer.** Lamps 1, 7, 8 and 10 at 58, 72, 22, as there are after one tap. Both taps were on the list, and README.md says that only "Remember" changes the setting.
- **What it did.** It gave twelve lamps at 65, 62, 12, which are Deep blue's, and the setting was gone without a word. The screen didn't change for 1.2 seconds after the first tap, and the second pressed "Remember", which wasn't yet on show. At full speed the list stayed for 0.35 to 0.5 seconds, and a second tap in that time did no harm. In a test's tab, a second tap after 600 ms loses the setting, and one after 400 ms doesn't. I turned drawing off for these, so the software GPU isn't the delay.

### Bug 2: turning a phone with a finger on the belly removes lamps that it never passed
- **Input.** Open free play at 390 by 844, and fill every socket. Put a finger on lamp 8, 222 pixels from the left and 264 from the top, and keep it still. Resize to 844 by 390, and lift it.
- **Right answer.** Only lamp 8 goes, as when the window is left alone. That was a tap, and no stroke.
- **What it did.** Lamps 8 to 12 all went. I haven't seen whether a real phone cancels the touch first.

### Bug 3: on a phone, one patch's label covers another's
- **Input.** In Eight lamps at 390 by 844, place lamps 7 to 12, set the brightness to 90, and wait two seconds. Then resize to 844 by 390.
- **Right answer.** "Dark patch" and "bright patch" can both be read. The strip is there to show both kinds, and README.md says that it marks each.
- **What it did.** They overlap by 18 pixels, and read "DARK PATC BRIGHT PATCH". At 844 by 390 they read "DAR BRIGHT PATCH", so the dark one has lost its name.

### Bug 4: in a wide window, a cloud jumps across the open sky
- **Input.** Open free play at 844 by 390, and look at the sky after 82.5 seconds and again after 84.5.
- **Right answer.** A cloud drifts out of the picture before it comes back on the other side, as it does in a narrower window.
- **What it did.** The small cloud vanished about 110 pixels from the right, and appeared whole about 110 from the left. The last review's bug is in the same parts of the picture.

### For the owner to decide
These go on from the six above.

7. **Should the fish's tail be something to drag it by?** It's drawn as part of the fish, but counts as water. In Deep blue at 390 by 844, a drag down from the tail fin (113, 178) does nothing, while one from the flank (200, 178) wins in 18.0 seconds. In free play, a drag from the tail pours silt.
8. **Should a challenge fit a phone whose browser shows its bars?** It's promised at 390 by 844, which is such a phone's whole screen. At 390 by 664, Eight lamps has its meter and the time left cut off by the bottom edge.
9. **Should the panels keep clear of the fish on an upright tablet?** At 1024 by 1366, the lamp panel covers its tail, and "Count the packets" opens over its face.

Question 4 goes for a still fish too. With matched lamps, it was "Showing" in 13 of my 72 holds, for up to two seconds of the five that I watched, and was never spotted in those five. A jellyfish's flash may be the reason, but I didn't check.
