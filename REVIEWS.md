# Reviews

## 2027-01-09, at 898e74f
I found one bug, a small one.

**Tried in Chromium:** windows from 320 by 568 to 2560 by 950, double clicks, 25 retries, 150 random steps, a canceled touch, a hidden tab, a GPU lost during a change of sea, a refused save, and the packet counts from morning to dusk, which add up. **Tried on the world alone:** three eight-minute runs of random orders, each challenge played as its hint says, early and late, and the sun's button at every second near dusk and dawn. Nothing panicked, and each hint can win. I didn't try a real GPU, another browser, or two tabs saving at the same instant.

### Bug: in a wide window, pressing the water near either side pours no silt
- **Input.** Open free play at 844 by 390, which is a phone on its side. Hold a finger or the mouse on the water for two seconds, 90 pixels from the top and 100 from the left.
- **Right answer.** Silt appears there, as it does 250 pixels from the left. README.md says "Pour silt by pressing the water", and so does the page's guide. The water is drawn right across the window, with nothing to mark a part that can't be used.
- **What it did.** Nothing appeared, and the absorbed counts were just those of a sea that was left alone. Presses at 195 and 650 pixels from the left pour, but those at 60, 185, 660 and 780 don't, so about 45% of the water is dead. It also happens 100 pixels from the left at 1920 by 800, and 300 from the left at 2560 by 950.

### For the owner to decide
README.md names each of these gaps, so I haven't counted them as bugs.
1. **Should a resting pointer stop the fish in First light and Eight lamps?** It's a way to a better record that isn't among the things that "you may only" do. In Eight lamps, lamps 1, 3, 4, 6, 7, 9, 10 and 12 at 82, 74, 24, set five seconds in, win in 32.8 seconds. With the mouse then left on the fish, they win in 23.3.
2. **Should "Recall" say when it drops lamps?** Remember twelve at 86, 74, 24, and recall them in Eight lamps. It places lamps 1 to 8 without a word, which leaves the head bare, and loses. The ticket has the sockets put back "as they were remembered".
3. **Should a record that couldn't be saved say so?** With storage full, a win in First light showed "A new record!" and was listed. After a reload it was gone, though there had been room again for the last seconds of the visit.
4. **Should a swimming fish with perfect lamps be called "Showing"?** Hiding is promised only for one that keeps still. With twelve lamps, no silt and the sliders put on their marks at every step, it was "Showing" for 63 seconds out of 480, though never spotted.
5. **Should the sun's button be offered when it can't work?** A sent cloud takes away 55% of the light for most of the day. From 165 to 169 seconds after dawn, and from 237 to 239, it takes away under 10%. At 390 by 844 the button is still there at dusk.
6. **Is it fast enough?** With nothing drawn, `stet profile` gave 23 ms a frame here, or 43 frames a second, and 0.7 seconds to make a sea. A slow phone may fall behind, and pause at each "Try again".
