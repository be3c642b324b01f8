# Reviews

The five bugs below have since been fixed, and the owner has answered the questions. README.md gives
today's rules and limits.

## 2027-01-08, of commit c0d5bb6

I read the rules, the creatures and the panels, and drove the page in Chromium by mouse, finger and
keys, at desk and phone sizes. I opened the field guide in the middle of a drag, canceled a touch,
took the GPU away, turned a phone, and ran 60 random steps. Without the page, I ran 8,000 random
gestures over five hours of reef time, and left a reef alone for three hours. After every step of
the gestures I checked the parasite count, one client at a time, who lowered an opinion, and who
was watching. None of those broke, no queue stalled, and nothing panicked.

### Bugs, worst first

All three were seen on the page. Each starts from a fresh load with reduced motion, so the reef is
paused. Places are in pixels from the top left, and times are reef time.

1. **Tapping a station can move it, once the window has been reshaped.**
   - Input: on a 390 × 844 touch screen, plant Moss at (94, 425), and put its card away. Turn the
     phone to 844 × 390. Tap Nip's coral at (202, 245), with the finger slipping by one pixel.
   - Right answer: Nip's card opens, and Nip stays within a pixel of its spot. README.md says that
     a tap shows a cleaner's card, and that reshaped stations keep their spots, even if they
     overlap, since moving them could change who has a monopoly.
   - What it did: Nip jumped 43 pixels, and Moss's label went from "Competition" to "Monopoly". A
     tap that didn't slip at all left it alone.
   - The keys do it too. At 700 × 900, plant Moss at (168, 420), and resize to 1600 × 900. Point at
     (384, 570), and press Enter twice, with no arrow key. Nip jumps 70 pixels.

2. **The corner panel can show far more bites before a larger audience.**
   - Input: at 880 × 550, close Ziggy's station, and run for 383 seconds.
   - Right answer: README.md allows a larger audience to show "a point or two more bites". The
     panel is the page's evidence that being watched makes a cleaner more honest.
   - What it did: "Nobody watching 0%", "1 to 3 watching 19%" and "4 or more watching 2%", with
     nothing to warn the viewer.
   - Holding a shoal does it too. Close Ziggy, press at (770, 400), and hold the triggerfish at
     (211, 275), on Nip's stage. After eight minutes, the same rows say 0%, 0% and 5%.

3. **Fang can thrive where README.md says that it starves.**
   - Input: at 880 × 550, plant Fang at (334, 423), on the near sand halfway between Nip and Pearl.
     Run for 30 minutes, and touch nothing.
   - Right answer: "Plant Fang on the near sand between Nip and Pearl, and it starves." The field
     guide sends the viewer to the same place, to learn whether cheating pays.
   - What it did: Fang kept its station, with a belly of 95. Without the page, I tried twelve
     presses on that sand. After the four that planted Fang nearest the groupers' home, it ended
     with a belly of 91 to 98. After the other eight, it gave up.

### For the owner to decide

These are known gaps, or look deliberate. I tried each.

- **Should a held shoal always count in full?** The ticket says that its fish watch wherever letting
  go would queue them, but one that circles out of sight doesn't. With the plankton 22.5 units left
  of the center of Nip's station, the fusiliers were one or two short for 45% of a minute. At 19
  units, which is inside the gold ring, the triggerfish were one short for 31%. On the stage, no
  shoal was ever short. A fish that's out of the count misses bites, and the hint doesn't say so.
- **Should an idle cleaner's label count its watchers?** Between clients, Nip's label says only "No
  client", while the hint says that the fusiliers are watching it.
- **Should a cleaner's card stay open while a shoal is held?** The ticket and README.md say that
  watchers count "on the card", but taking hold of a shoal puts that card away, so it can't be seen.

## 2027-01-08, second review, of commit 5b1a369

The code hasn't changed since the review above, so its bugs still stand. I looked elsewhere: at what
a press picks out in a crowd, what the panels and news cover on small screens, mixing the mouse with
the keys, and the page as `stet run` serves it. These held:

- With no shoal held at a station, the reef matched the one from before the ticket (94dbd67) after
  each of 4,000 random gestures, over nearly three hours of reef time.
- Left alone for half an hour in each of 15 windows, Nip, Pearl and Ziggy kept their stations. So
  did Fang in Nip's place, or with shoals called to it.
- The served page logged no error but a missing favicon, and its memory stayed under 6 MB over two
  minutes of fast forward. A drag survived a right click, and ended when it was let go over a panel
  or outside the window.
- Escape in the field guide left a card or a seedling alone, and an open table of figures kept up.

### Bugs, worst first

Both are small, and neither breaks a rule of SPEC.md. They were seen on the page, from a fresh load
with reduced motion. Places are in pixels from the top left, and times are reef time.

1. **The manta takes presses that land on a station's coral, or on another fish.**
   - Input: at 880 × 550, run for 178 seconds, and pause. The manta and the eight fusiliers are in
     Ziggy's queue. Press at (728, 354), on Ziggy's branching coral, where no fish is drawn, and
     drag to (450, 440).
   - Right answer: Ziggy's card opens, and its station moves. The hint says "Drag a station to move
     it. Tap a fish or a station to meet it."
   - What it did: the manta's card opened, the station stayed, and the hand had hold of the manta.
   - At the same moment, press at (770, 347), on the head of a fusilier that's drawn in front of the
     manta. The card is again the manta's, but a drag from there herds the fusiliers. So the viewer
     reads one fish's opinions while leading another shoal.

2. **A label runs off the side of a phone, and loses its count of watchers.**
   - Input: on an 844 × 390 touch screen, drag Nip from (190, 240) to (60, 240), and put its card
     away. Turn the phone to 390 × 844.
   - Right answer: all of "1 watching · 26% bite risk" shows, since the station is in view. The
     ticket has the viewer read the audience from the label.
   - What it did: 30 pixels of the label were off the screen, and it read "tching · 26% bite risk".
   - It can read as a wrong number, with no turning. At 375 × 553, drag Nip from (78, 345) to
     (20, 345), call three shoals, put the card away, and run for 9 seconds. Only the foot of the 1
     in "16 watching" is left, so it looks like ".6 watching".

### For the owner to decide

These look deliberate, or are allowed. I saw each on the page.

- **Should a plain tap on the sand take a shoal out of its queue?** README.md says that a drag
  herds. At 880 × 550, with no card open, a tap at (560, 310) just misses Pearl's queue. Its label
  goes from "5 watching" to "No client", and the blue tangs have to queue again.
- **Should the mouse take over a station that the keys are holding?** At 880 × 550, rest the mouse
  at (850, 300), and take hold of Pearl with the arrow keys and Enter. Move the mouse by one pixel,
  and Pearl jumps 330, loses its queue, and leaves Ziggy with a monopoly.
- **Should panels cover this much of a phone?** At 667 × 375, the corner panel opens over the whole
  of Pearl's label. It can be folded, but unfolds again whenever a card is put away. At 375 × 667,
  the news lies over the sand where the field guide says to plant Fang, and takes the presses there.
- **Should the field guide say that its experiment is a matter of luck?** At 1920 × 1080, plant Moss
  at once at (826, 832), which is the guide's near sand. It has given up within 210 seconds, so the
  honest cleaner seems to fare no better than Fang. Without the page, Moss gave up in 7 of 40
  plantings there. The earlier ticket allowed one in five, but neither the guide nor README.md
  says so.
