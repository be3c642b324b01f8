# The Reef's Cleaning Stations

A coral lagoon in the browser, written in Stet and drawn by WebGPU. Cleaner wrasses eat parasites off
larger fish, but would rather steal a bite of slime. A bitten client jolts, and the faces in the
queue turn from green toward red. Residents can only reach the stations near their homes. Traveling
shoals, a turtle and a manta can go anywhere, and walk out when they're cheated. A day lasts five
minutes, and the coral glows at night.

    stet run    # serves it at http://127.0.0.1:8080, for a browser that has WebGPU

## What you can do

- **Herd a shoal.** Drag through the water, and one follows the plankton. Let go at a station to
  give its cleaner an audience, and watch the bite risk on its label fall.
- **Plant, drag or close stations,** up to six. An amber trail leads from a home that has only one
  cleaner in reach, and a white trail from one that has a choice.
- **Tap a cleaner's station** to see its chance of biting for each size of audience, **or a fish**
  to see what it thinks of each cleaner, and why.
- **Read the corner panel,** which counts the real bites among the last 600 mouthfuls.
- Press P to pause, F to fast forward, N for a new station, and ? for a field guide. The reef begins
  paused if your device asks for reduced motion. Nothing is saved over a reload.

## The rules, and what's proved

These are proved, of the whole numbers in site/src/rules. No other code can change a parasite, a
meal, a queue or an opinion except through that folder's `Ledger`.

- **A cleaner serves one client at a time.** Calling the next one never drops a client, and never
  leaves the cleaner idle while a fish waits.
- **Every parasite removed is exactly one meal,** for the cleaner that took it. A bite removes none,
  and is no meal. Each parasite that ever hatched is either on a fish or has been eaten.
- **Only fish that felt or saw a bite lower their opinion,** and only of the cleaner that bit. Those
  are its client and the fish in its queue, and they all do, unless their opinion is already 0.
- **More spectators never make the same cleaner more likely to cheat,** given the same kind of
  client and the same wariness. Two spectators at least halve the chance that it has in private.
  The spectators are exactly the fish in its queue.
- A resident that has a choice is never at more risk than one that hasn't, nor a traveler than
  either, other things being equal.

It's also proved that no cleaner keeps two stations.

## What's only tested

- That the fish which the ledger has in a queue are really near that station, and are served in the
  order that they came.
- Which residents have a choice, how fish choose and walk out, herding, and where a station may stand.
- That over some minutes an audience or a rival really does cut the bites. The dice aren't proved
  fair, and the corner panel mixes all the cleaners, so its rows can be out of order for a while.
- What's on the screen. Tests open the page with a GPU, and look for the water, sand, trails, coral,
  cleaners, parasites, faces, meals, bites, plankton and night, and for five of the twelve kinds of
  client. They also read the labels, cards, hints and news.

The other fish's markings, the lines of sight, the glows, the shadows and the background life were
only checked by eye. It has only been run on Chromium's software GPU, so its frame rate on a real
one isn't known.

    stet prove --thorough
    stet test --thorough --scripts    # takes some minutes, since its pictures are drawn in software

## The code

In site/src, rules/ has the proved rules, and life/ has the creatures, which need no GPU. Start
with life/world.stet. draw/ turns a world into a picture, from draw/scene.stet, with no images or
meshes. panels/ has the words and buttons, and reef.stet has the page's state.

The page uses Stet's look, icons, dialog, toasts, tooltips and shortcuts. It leaves out
extra/data_table, since its few figures are bar charts, with nothing to sort or select.
