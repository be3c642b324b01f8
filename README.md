# The Reef's Cleaning Stations

This is a coral lagoon that runs in your browser. It shows how an audience, or a rival, keeps a
cheat honest. Cleaner wrasses eat parasites off larger fish, but would rather steal a bite of slime.
Residents can only reach the cleaners near their homes, while travelers can go anywhere and walk out
when they're cheated. You place the cleaners' stations and herd the travelers, and the label over
each station tells you how likely its cleaner is to bite.

To run it, give this command, and open http://127.0.0.1:8080 in a browser that has WebGPU.

    stet run

Drag through the water, and a shoal follows your plankton. Drag a station to move it, or tap a fish
or a station to open its card. Press N for a seedling to plant as a new station, P to pause, F to
fast forward, and ? for the field guide.

## An example

When the reef opens, Ziggy's label, on the right, says "Competition". Click Pearl's label, in the
middle, and then click **Close station** on the card that opens. Ziggy's label now says "Monopoly",
because the residents near Ziggy have no other cleaner in reach.

## What's proved

A cleaner's client hangs on the *stage* above its coral. Its *audience*, or its spectators, are the
fish in its queue and any that you hold there to watch. These rules hold whatever you do.

- **A cleaner serves one client at a time.** Calling the next one never drops a client, never leaves
  the cleaner idle while a fish waits, and picks the one that has waited longest. A newcomer goes to
  the back. Only a fish in the queue is called, and only one on the stage is cleaned.
- **Every parasite removed is exactly one meal,** for the cleaner that took it. A bite removes none,
  and is no meal. Each parasite that ever hatched is either on a fish or has been eaten, and no
  cleaner's count of meals ever falls.
- **Only fish that felt or saw a bite lower their opinion,** and only of the cleaner that bit. Those
  are its client, which jolts, and its audience, which is alarmed. They all lower it, unless it's
  already 0. Each is always within sight of that station, even on a paused reef.
- **More spectators never make the same cleaner more likely to cheat,** given the same kind of
  client and the same wariness. Each mouthful takes one throw of a hundred-sided die, and a throw
  that means a bite before a crowd means one before fewer. Two spectators at least halve the chance.
  Nor does a crowd hurry a cleaner, calm it any faster, or change what kind of client a fish is.
- **Having a choice never adds to a client's risk.** A resident that has one is at no more risk than
  one that hasn't, nor a traveler than either, other things being equal.
- **A belly has no say in a bite,** or in the risk on a label.
- **A label is given the audience and the risk that its cleaner really goes by,** with each fish
  counted once.
- **Planting, moving, closing, herding and resizing change no parasite, meal or opinion,** and no
  cleaner's wariness, belly or finished columns. Giving up changes no parasite, meal or opinion
  either, and costs no fish its place.
- **A tap never moves a station, or costs a fish its place,** and Enter moves no station by itself.
- **No cleaner keeps two stations.**

More of [the rules](#the-rules) are proved, and are marked so there.

The proofs don't cover the page's events or what it draws. Nor do they rule out a crash, since an
index or a sum that isn't proved safe is checked as the page runs.

## What's only tested

- **Queues.** Tests check when a fish joins or leaves a queue, however long that is, and that each
  cleaner gets its turns. They check that a waiting fish keeps its place when a station is nudged,
  the window is reshaped or another shoal is held.
- **Watching.** A plain model checks that just the right fish watch the right cleaner, as stations
  and the window change. Tests also check that a held shoal stays out of every queue, makes no
  cleaner wary, and queues when it's let go.
- **The die.** Bites come as often as the chance says for audiences of up to 47, and as often as the
  labels say on a running reef. Over some minutes, an audience or a rival does cut the bites.
- **Choices.** Tests check which residents have a choice, how fish choose and walk out, how fast
  grudges fade, herding, and where a station has room.
- **Who makes a living.** On at least four reefs of five, in half an hour, Fang gives up among
  rivals, but not if shoals are called to it or it has Nip's place. Moss and the first three keep
  their stations. Planted where the field guide says, at 16 different moments, Fang gives up more
  often than not, and Moss less often. Tests also follow a cleaner that gives up, to the news.
- **Figures.** Tests check the corner panel's rows and percentages, and that a record is given its
  cleaner's real totals, in the right columns.
- **Input.** Tests check that the page passes on the right events, and that a press picks what the
  shaders paint there. The mouse, a finger and the keys can each hold a shoal and use the offer, the
  keys can do all that a pointer can, and a finger's tap on the water presses no button.
- **The page.** It keeps its first reef, which the compiler checks in part. Labels keep inside the
  top and sides of six windows, cards and the corner panel fit a phone, and on a desk a card is
  clear of its station. Tests read the labels, gauges, cards, charts, hints and news. In the
  picture, they look for the scenery, night, the cleaners, five of the twelve kinds of client, their
  parasites and faces, meals, bites, glows, lines of sight and plankton. A wrasse's girth is tested
  on the CPU.

The other fish's markings, the shadows, the pools of light, the background life and the title's
hiding were only checked by eye. The page has only been run on Chromium's software GPU, so its frame
rate on a real one isn't known.

These two commands check the proofs and run the tests.

    stet prove --thorough
    stet test --thorough --scripts    # takes some minutes, since its pictures are drawn in software

## The rules

Distances are in the lagoon's units, and a small fish is about 7 long. A step is a sixtieth of a
second. A day lasts five minutes, and the coral glows at night. The reef is two minutes old when it
opens, and begins paused if your device asks for reduced motion.

### Taps, drags and keys

- A press that stays within 2 units of where it began is a tap, however long it lasts. A tap opens a
  card, puts one away or plants a seedling, and does nothing else. A press that has strayed further
  is a drag, even if it comes back.
- A press picks the fish that's drawn there, and the front one of several. Next comes a station, and
  last a fish that's only near. A thin fish counts as 3 units thick at its middle, so that the arrow
  keys can't step over it. A press goes through a wrasse, to whatever is behind it.
- If a press picks a traveler, a drag from there herds that fish's own shoal *(proved)*. A drag from
  a resident, the water or the sand herds the shoal that was nearest at the press, and **Call a
  shoal** sends the nearest that isn't visiting that cleaner already. For both, a shoal that's
  visiting a station counts as 60 units further off than it is, unless it's within 14.
- Tab goes to the water, where the arrow keys move a ring. Enter or Space taps there, or takes hold
  until it's pressed again. It takes a station, or a shoal if it's on bare water or sand with no
  card open, and that shoal leaves its queue. While you hold a seedling, Tab goes on to the offer.
- The mouse takes over what the keys hold, and carries that station or shoal to the pointer.

### Watching

A *watcher* is a fish that you hold at a station. It counts just as one in the queue does, so the
label, the card and the corner panel say "watching" of the whole audience.

- A held shoal watches the cleaner whose queue it would join if you let go, and the hint names that
  cleaner. A queuing shoal gives up its places as soon as it's held at a station.
- A fish only watches while its own shoal's plankton is held there, and it's within sight, which is
  34 units *(proved)*. So a shoal that's drawn from afar counts as it arrives, and one at a
  station's edge may circle in and out of the count.
- A watcher takes each mouthful as the queue does: its opinion, from 0 to 100, gains 1 for a
  parasite, and loses 18 for a bite, which counts as seen *(proved)*. It has a face, a glow and a
  line of sight too, and a face turns from green toward red as the opinion falls.
- A watcher is never called, never walks out, and doesn't keep a cleaner from giving up *(proved)*.
- The watching ends when the plankton leaves, the station closes or you let go, even on a paused
  reef. A shoal that's let go counts again as it joins the back of the queue. If a station closes
  and the plankton is at its neighbor too, the shoal watches the neighbor.

### Bellies and stations

- A belly runs from 0 to 100, and starts at 50. A parasite adds 1, a bite adds 2, and food beyond
  100 is lost. Every two seconds, a cleaner with a station loses 1, and one without forages 1 while
  it's below 50, which is no meal. All bellies share one clock, which comes before a mouthful in the
  same step. Nothing else changes a belly *(all proved)*. It shows in a gauge on the label, and in
  how plump the wrasse is.
- A cleaner gives up in just those steps that leave it with an empty belly, no client and no queue,
  and is put on the list for the news once *(proved)*. A client that it has called counts, and a
  fish that has yet to join the queue doesn't. Its station closes as if you had closed it, the
  wrasse swims off, a hand that held it is left empty, and its card stays open. The news always
  says so. Nobody gives up on a paused reef.
- Below 25, a cleaner is hungry. Any of the six is planted just when it has no station, isn't
  hungry and has room *(proved)*. It brings its belly, reputation and counts. The offer starts with
  the first that can be planted, and if there's none, the toolbar says why.
- A cleaner calms down by a point a second, with or without a station.
- An amber trail leads from a home that has one cleaner in reach, and white trails from one that has
  a choice. Stations keep their spots when the window is reshaped, even if they then overlap, since
  moving them could change who has a monopoly.

### Labels, cards and the corner panel

- A label stays wholly inside the window, as near to its usual place as that allows. An idle
  cleaner's says "No client" in place of its audience, however large that is.
- A fish's card shows what it thinks of each cleaner, and why. A cleaner's shows its record, and its
  chance of biting before audiences of up to eight. Taking hold of a shoal may put a cleaner's card
  away, and the offer takes the place of the card or the corner panel while it's open.
- A cleaner's card keeps to the far side of the window from its station, and hides the title if
  that's the left. A window of up to 720 pixels wide or 480 high counts as a phone's, where the card
  stays put and may cover the station. It scrolls between its name and its buttons.
- A record has the last ten minutes in half-minute columns, with the running one last, so it opens
  with five. Each has its meals and bites, and its belly and market as it ended. There are at most
  20, and they add up to the meals and bites that the record was given over that time *(proved)*.
- The corner panel counts the real bites among the last 600 mouthfuls, for all the cleaners
  together. A row has a figure just when it has 20 or more, and a dash just when it has none
  *(proved)*. Otherwise it says "too few".

### Limits

- Nothing is saved, so a reload opens the reef afresh.
- The corner panel's rows can be out of order. If a greedy cleaner has the crowds and an honest one
  works alone, a larger audience can show more bites, though no one cleaner is likelier to bite
  before it.
- The field guide's experiment promises no result. Planted halfway between Pearl and the groupers'
  home, Fang usually gives up within half an hour, and Moss sometimes does, but the spot and luck
  matter.
- On a small screen, the news and the corner panel may cover labels and sand, and take the presses
  there. The panel can be folded, but unfolds again after a card.
- If one bite drives off two shoals, only one makes the news.

## The code

The program is in site/src. No folder's code imports from a folder that's below it in this table.

| Folder | What it has |
|-|-|
| rules/ | The `Ledger` holds every parasite, meal, queue and opinion. |
| life/ | The creatures need no GPU. Start with world.stet, whose parts in world/ are the viewer's actions, the step, the cleaners' turns and giving up. watchers.stet alone says who watches. |
| draw/ | scene.stet turns a world into a picture, with no images or meshes. |
| input/ | hand.stet turns presses and keys into actions. picking.stet asks draw/figure.stet which fish is under a press, so the outlines are only written once. |
| panels/ | These are the words and buttons. They also read reef.stet, which has the page's state. |

app.stet puts the page together, and site/style.css has a section for each of its parts.

Tests are beside what they test. What the mouse, a finger and the keys do on the page is tested in
input/, and what happens over minutes in life/tendencies.tests. The shared helpers are in
looking.tests, draw/pixels.tests, life/staging.tests and life/world.tests. A test whose comment says
"Luck" rests on how the opening happens to fall out, and life/opening.tests says what to do when one
fails.

The page uses Stet's look, icons, dialog, toasts, tooltips and shortcuts, and extra/data_table for a
record's figures. The offer is plain buttons and not a select from widgets/menus, since it has to
stay open while the viewer presses on the sand. A card scrolls and has no tabs, so that a desk shows
both of its charts at once.
