# The Reef's Cleaning Stations

A coral lagoon in the browser, written in Stet and drawn by WebGPU. Cleaner wrasses eat parasites off
larger fish, but would rather steal a bite of slime. A bitten client jolts, and the faces in the
queue turn from green toward red. Residents can only reach the stations near their homes. Traveling
shoals, a turtle and a manta can go anywhere, and walk out when they're cheated. A cleaner that
draws too few clients goes hungry, and gives up. A day lasts five minutes, and the coral glows at
night.

    stet run    # serves it at http://127.0.0.1:8080, for a browser that has WebGPU

## What you can do

- **Herd a shoal.** Drag through the water, and one follows the plankton. Hold it at a station to
  give its cleaner an audience, and watch the bite risk on its label fall. Let go there, and the
  shoal queues.
- **Plant, drag or close stations,** up to six, and pick who keeps each. An amber trail leads from a
  home that has only one cleaner in reach, and a white trail from one that has a choice.
- **See whether cheating pays.** Each label has a belly gauge, and each wrasse is plump or thin to
  match. Plant Fang on the sand halfway between Pearl and the groupers' home. Within half an hour,
  Fang usually gives up there, and Moss sometimes does, but the spot and luck matter. Then try Fang
  in Nip's place.
- **Tap a cleaner's station** to see its last ten minutes, and its chance of biting before audiences
  of up to eight, **or a fish** to see what it thinks of each cleaner, and why.
- **Read the corner panel,** which counts the real bites among the last 600 mouthfuls, for all the
  cleaners together. A row with 1 to 19 of them says "too few", and one with none has a dash.
- **With a keyboard,** Tab to the water and move the ring with the arrow keys. Enter or Space taps
  there, or takes hold of a station or a shoal until it's pressed again. While you hold a seedling,
  Tab goes from the water to the cleaners on offer.
- Press P to pause, F to fast forward, N for a new station, and ? for a field guide. The reef begins
  paused if your device asks for reduced motion.

## Taps and drags

- **A press that stays within 2 units of where it began is a tap,** however long it lasts. A small
  fish is about 7 units long. A tap opens a card, puts one away or plants a seedling, and does
  nothing else. A press that has strayed further is a drag, even if it comes back.
- **Enter takes hold at once** of a station, or of a shoal if it's on bare water or sand with no card
  open. It moves no station by itself, but a shoal that it takes does leave its queue.
- **A press picks the fish that's drawn there,** and the front one of several. Next comes a station,
  and last a fish that's only near. A thin fish counts as 3 units thick at its middle, so that the
  arrow keys can't step over it. A press goes through a wrasse, to whatever is behind it.
- **A drag from a traveler herds its own shoal.** One from a resident, the water or the sand herds
  the shoal that was nearest at the press. A shoal that's visiting a station counts as 60 units
  further off than it is, unless it's within 14.
- **Taking hold of a shoal may put a cleaner's card away,** so its label is the place to watch.
- **The mouse takes over what the keys hold.** Moving it carries that station or shoal to the pointer.

## Holding a shoal at a station

- **A held shoal watches** the cleaner whose queue it would join if the viewer let go. The hint
  names that cleaner. Each fish counts as one in the queue does: on the label, in the bite risk, on
  the card and in the corner panel. An idle cleaner's label says only "No client", whoever is
  watching.
- **A held fish counts only within sight,** which is 34 units, since only those that saw a bite may
  hold it against a cleaner. So a shoal that's drawn from afar counts as it arrives, and one that's
  held toward the edge of a station may circle in and out of the count.
- **A watcher takes each mouthful as the queue does.** A parasite raises its opinion by 1. A bite
  alarms it, lowers its opinion by 18, and counts as seen. It has a face, a glow and a line of sight.
- **A watcher isn't queuing.** It's never called, never walks out, and doesn't keep a cleaner from
  giving up. A queuing shoal gives up its places as soon as it's held at a station.
- **The watching ends** when the plankton leaves the station, the station closes or the viewer lets
  go, even on a paused reef. A shoal that's let go counts again as it joins the back of the queue.
  If a station closes and the plankton is at its neighbor too, the shoal watches the neighbor.

## Making a living

- **A belly** runs from 0 to 100, and starts at 50. A parasite adds 1, a bite adds 2, and food beyond
  100 is lost. Every two seconds of reef time, a cleaner with a station loses 1, and one without
  forages 1 while it's below 50. Neither a bite nor foraging is a meal. Below 25 it's hungry. All
  bellies share one clock, which comes before a mouthful in the same step.
- **A cleaner gives up** as soon as its belly is 0 and no fish is on its stage or in its queue. A
  client that it has called counts, and a fish that has yet to join the queue doesn't. Its station
  closes as if the viewer had closed it, the wrasse swims off, and a hand that held it is left empty.
  The news always says so, and its card stays open. Nobody gives up on a paused reef.
- **Any cleaner without a station can be planted, unless it's hungry.** It brings its belly,
  reputation and counts. The first that can be planted is picked already, and if there's none, the
  toolbar says why. The offer takes the place of the card or the corner panel while it's open.
- **A cleaner's record** has the last ten minutes in half-minute columns, with the running one last.
  Each has its meals and bites, and its belly and market as the column ended. It outlasts moving,
  closing and replanting. The reef is two minutes old when it opens, so it starts with five columns.
- **A cleaner's card** keeps to the far side of the window from its station, and hides the title if
  that's the left. A window of up to 720 pixels wide or 480 high counts as a phone's, where the card
  stays put and may cover the station. It scrolls between its name and its buttons.
- **A cleaner calms down** by a point a second, with or without a station.

## Other rules

- Nothing is saved, so a reload opens the reef afresh.
- Stations keep their spots when the window is reshaped, even if they then overlap. Moving them could
  change who has a monopoly.
- The corner panel counts all the cleaners together, and that can still put its rows out of order.
  If a greedy cleaner has the crowds and an honest one works alone, a larger audience can show more
  bites, though no one cleaner is likelier to bite before it.
- A label stays wholly inside the window, as near to its usual place as that allows.
- On a small screen, the news and the corner panel may cover labels and sand, and take the presses
  there. The panel can be folded, but unfolds again after a card.
- If one bite drives off two shoals, only one makes the news.

## The rules, and what's proved

The `Ledger` in site/src/rules holds every parasite, meal, queue and opinion. These rules are proved
of it, and of the `World` that moves the fish and keeps it. A step is a sixtieth of a second.

- **A cleaner serves one client at a time.** Calling the next one never drops a client, never leaves
  the cleaner idle while a fish waits, and picks the one that has waited longest. A newcomer goes to
  the back.
- **Every parasite removed is exactly one meal,** for the cleaner that took it. A bite removes none,
  and is no meal. Each parasite that ever hatched is either on a fish or has been eaten, and no
  cleaner's count of meals ever falls.
- **Only fish that felt or saw a bite lower their opinion,** and only of the cleaner that bit. Those
  are its client, which jolts, and its queue and watchers, which are alarmed. They all lower it,
  unless it's already 0. Each is always within sight of that station, even on a paused reef. Sight
  is 34 units, or about five small fish.
- **More spectators never make the same cleaner more likely to cheat,** given the same kind of
  client and the same wariness. Each mouthful takes one throw of a hundred-sided die, and a throw
  that means a bite before a crowd means one before fewer. Two spectators at least halve the chance.
- **A crowd never hurries a cleaner's mouthfuls,** makes its wariness wear off faster than a point a
  second, or changes what kind of client a fish is.
- **A label is given the audience and the risk that its cleaner really goes by.** The audience is
  the fish in its queue and its watchers, each counted once.
- **A fish only watches while its own shoal's plankton is held at that station.** It's only tested
  that a held shoal does start to watch the right cleaner, and that letting go ends the hold.
- **A watcher takes a mouthful as the queue does.** Its opinion gains 1 for a parasite and loses 18
  for a bite, within 0 to 100.
- **A watcher is never called, and loses no parasite.** Only a fish in the queue is called, and only
  one on the stage is cleaned. A shoal that's held never walks out.
- **Planting, moving, closing, herding and resizing change no parasite, meal or opinion,** and no
  cleaner's wariness, belly or finished columns. Only the passing of time does.
- **A belly starts at 50, and each step changes it by just the clock and that cleaner's own
  mouthful,** by the amounts above.
- **A cleaner gives up in just those steps that leave it with an empty belly, no client and no
  queue,** whoever is watching. It's put on the list for the news once. Giving up changes no
  parasite, meal or opinion, and costs no fish its place on a stage or in a queue.
- **A belly has no say in a bite.** On the same throw, a cleaner that bites on one belly wouldn't
  have taken a parasite on another, and a label's risk doesn't depend on it.
- **A cleaner is planted if, and only if,** it has no station, its belly is at least 25, and there's
  room. What counts as room is only tested.
- **A tap never moves a station, or costs a fish its place,** and Enter moves no station by itself.
  That's proved of the `Hand`, for a press, for each move within 2 units of it, and for letting go.
  It's only tested that the page passes it the right events.
- **The traveler whose card a press opens is in the shoal that a drag from there herds.** Which fish
  a press picks is only tested.
- The corner panel is given a figure for a row just when that has 20 mouthfuls or more, and a dash
  just when it has none. Sorting mouthfuls into rows, and the figures themselves, are only tested.
- A record has at most 20 columns, which add up to the meals and bites that it was given over that
  time. It's only tested that those are the cleaner's real totals, and land in the right columns.
- A resident that has a choice is never at more risk than one that hasn't, nor a traveler than
  either, other things being equal.

**When a fish joins or leaves a queue isn't proved.** So it's only tested that a waiting fish keeps
its turn, that a held fish stays out of every queue, and that holding a shoal costs no other fish
its place.

It's also proved that no cleaner keeps two stations, and the compiler checks that the page can only
make a `World` through `first_world`.

The proofs stop at the `World`, the `Hand`, and the audience and risk for the labels. They don't
cover what a press or a key does to the reef, beyond the rules above, or what the page draws. Nor do
they rule out a crash: an index or a sum that isn't proved safe is checked as the page runs.

## What's only tested

- That the page keeps its first `World`, whatever the viewer does.
- That the die is fair. Bites come as often as the chance says for audiences of up to 47, and as
  often as the labels say on a running reef.
- That each cleaner does get its turns, and so calls its next client.
- That a fish which wants a cleaner gets into its queue, however long that is, and keeps its place
  when the station is nudged or the window is reshaped.
- That just the right fish watch, against a plain model, as stations are moved, planted and closed
  and the window is reshaped. Also that a held shoal makes no cleaner wary, queues at the back when
  it's let go, and counts alike by mouse, touch and keys.
- That the keys can do all that a pointer can, and that a finger's tap on the water presses no
  button.
- That a press picks what the shaders paint there, on crowded reefs in any window.
- That labels keep inside the left, right and top edges of six windows, and that "too few" fits its
  row on a phone.
- Which residents have a choice, how fish choose and walk out, how fast grudges fade, herding, and
  where a station may stand.
- That over some minutes an audience or a rival really does cut the bites.
- Who makes a living. On at least four reefs of five, for half an hour each, Fang gives up among
  rivals, but not if shoals are called to it or it has Nip's place, and Moss and the first three keep
  their stations. Planted where the field guide says, at 16 different moments, Fang gives up more
  often than not, and Moss less often.
- That a cleaner which gives up swims off, leaves the hand empty and is announced on the page, and
  that fish on their way to it choose again.
- That the offer works by mouse, touch and keys, that a card fits a phone held either way, and that
  on a desk it's clear of its station's label and coral.
- What's on the screen. Tests open the page with a GPU, and look for the water, sand, trails, coral,
  cleaners, parasites, faces, meals, bites, lines of sight, the queues' glows, plankton and night,
  and for five of the twelve kinds of client. They also read the labels, gauges, cards, charts,
  hints and news. A wrasse's girth is tested on the CPU.

The other fish's markings, the shadows, the pools of light on the sand and the background life were
only checked by eye. It has only been run on Chromium's software GPU, so its frame rate on a real
one isn't known.

    stet prove --thorough
    stet test --thorough --scripts    # takes some minutes, since its pictures are drawn in software

## The code

In site/src, rules/ has the proved rules, and life/ has the creatures, which need no GPU. Start
with life/world.stet. draw/ turns a world into a picture, from draw/scene.stet, with no images or
meshes. life/hand.stet asks draw/figure.stet which fish is under a press, so the outlines are only
written once. panels/ has the words and buttons, and reef.stet has the page's state.

The page uses Stet's look, icons, dialog, toasts, tooltips and shortcuts, and extra/data_table for a
record's figures. The offer is plain buttons and not a select from widgets/menus, since it has to
stay open while the viewer presses on the sand. A card scrolls and has no tabs, so that a desk shows
both of its charts at once.
