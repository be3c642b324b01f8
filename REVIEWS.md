# Reviews

## 2027-01-08, of commit c0d5bb6

I read the rules, the creatures and the panels, and drove the page in Chromium by mouse, finger and
keys, at desk and phone sizes. I opened the field guide in the middle of a drag, canceled a touch,
took the GPU away, turned a phone, and ran 60 random steps. Without the page, I ran 8,000 random
gestures over five hours of reef time, and left a reef alone for three hours. After every step of
the gestures I checked the parasite count, one client at a time, who lowered an opinion, and who
was watching. None of those broke, no queue stalled, and nothing panicked.

### Bugs, worst first

All three were seen on the page. Each starts from a fresh load with reduced motion, so the reef is
paused. Places are in pixels from the top left, and times are reef time.

1. **Tapping a station can move it, once the window has been reshaped.**
   - Input: on a 390 × 844 touch screen, plant Moss at (94, 425), and put its card away. Turn the
     phone to 844 × 390. Tap Nip's coral at (202, 245), with the finger slipping by one pixel.
   - Right answer: Nip's card opens, and Nip stays within a pixel of its spot. README.md says that
     a tap shows a cleaner's card, and that reshaped stations keep their spots, even if they
     overlap, since moving them could change who has a monopoly.
   - What it did: Nip jumped 43 pixels, and Moss's label went from "Competition" to "Monopoly". A
     tap that didn't slip at all left it alone.
   - The keys do it too. At 700 × 900, plant Moss at (168, 420), and resize to 1600 × 900. Point at
     (384, 570), and press Enter twice, with no arrow key. Nip jumps 70 pixels.

2. **The corner panel can show far more bites before a larger audience.**
   - Input: at 880 × 550, close Ziggy's station, and run for 383 seconds.
   - Right answer: README.md allows a larger audience to show "a point or two more bites". The
     panel is the page's evidence that being watched makes a cleaner more honest.
   - What it did: "Nobody watching 0%", "1 to 3 watching 19%" and "4 or more watching 2%", with
     nothing to warn the viewer.
   - Holding a shoal does it too. Close Ziggy, press at (770, 400), and hold the triggerfish at
     (211, 275), on Nip's stage. After eight minutes, the same rows say 0%, 0% and 5%.

3. **Fang can thrive where README.md says that it starves.**
   - Input: at 880 × 550, plant Fang at (334, 423), on the near sand halfway between Nip and Pearl.
     Run for 30 minutes, and touch nothing.
   - Right answer: "Plant Fang on the near sand between Nip and Pearl, and it starves." The field
     guide sends the viewer to the same place, to learn whether cheating pays.
   - What it did: Fang kept its station, with a belly of 95. Without the page, I tried twelve
     presses on that sand. After the four that planted Fang nearest the groupers' home, it ended
     with a belly of 91 to 98. After the other eight, it gave up.

### For the owner to decide

These are known gaps, or look deliberate. I tried each.

- **Should a held shoal always count in full?** The ticket says that its fish watch wherever letting
  go would queue them, but one that circles out of sight doesn't. With the plankton 22.5 units left
  of the center of Nip's station, the fusiliers were one or two short for 45% of a minute. At 19
  units, which is inside the gold ring, the triggerfish were one short for 31%. On the stage, no
  shoal was ever short. A fish that's out of the count misses bites, and the hint doesn't say so.
- **Should an idle cleaner's label count its watchers?** Between clients, Nip's label says only "No
  client", while the hint says that the fusiliers are watching it.
- **Should a cleaner's card stay open while a shoal is held?** The ticket and README.md say that
  watchers count "on the card", but taking hold of a shoal puts that card away, so it can't be seen.
