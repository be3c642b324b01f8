// A dialog that explains what there is to see.
import widgets/dialog { Dialog }
import widgets/shortcuts
import ./toolbar

pub view Guide(on.close) {
  <Dialog class="guide" aria-label="Field guide" on.close={on.close()}>
    // The focus would otherwise go to the button, and scroll a small screen to the end.
    <h2 tabindex="-1" autofocus>"Field guide"</h2>
    <p>
      <b>"Cleaners"</b>
      " are the slim, striped wrasses. Each dark speck on a fish is a parasite, and each sparkle is one being eaten. A red ring is a stolen bite."
    </p>
    <p>
      <b>"Faces"</b>
      " show what each fish in a queue thinks of that cleaner, from green for trust to red. Only those who felt or saw a bite hold it against the cleaner, and grudges slowly fade."
    </p>
    <p>
      <b>"Residents"</b>
      " wear warm colors, and only visit stations near home. A white trail means that they have a choice, and an amber one that the cleaner knows they haven't."
    </p>
    <p>
      <b>"Travelers"</b>
      " come in from the open sea, in cool colors. If they're cheated they walk out, which leaves the cleaner wary for a while."
    </p>
    <p>
      <b>"Holding a shoal"</b>
      " at a station lets it watch without queuing. Each fish in sight holds the cleaner back, and judges it, as one in the queue does. Let go there, and the shoal joins the back of the queue."
    </p>
    <p>
      <b>"Try"</b>
      " herding a shoal to Nip, and watch its bite risk fall. Then plant a rival beside it, or close every other station."
    </p>
    <p>
      <b>"Bellies"</b>
      " run from 0 to 100, and show in the gauge on each label and in how plump the wrasse is. A parasite adds 1, and a bite adds 2 but is no meal. Keeping a station costs 1 every two seconds. Below 25 a cleaner is hungry, though that never makes it bite more."
    </p>
    <p>
      <b>"Giving up."</b>
      " A cleaner whose belly is empty, with no fish on its stage or in its queue, closes its station and swims off. Without a station it calms down, and forages 1 every two seconds, up to 50."
    </p>
    <p>
      <b>"Planting"</b>
      " lets you pick any cleaner that has no station, unless it's hungry. It brings its belly and its reputation with it."
    </p>
    <p>
      <b>"A cleaner's card"</b>
      " charts its last ten minutes. Each half minute shows its belly on top, then its meals and bites, and its market in the band below."
    </p>
    <p>
      <b>"Does cheating pay?"</b>
      " Plant Fang on the sand halfway between Pearl and the groupers' home, fast forward, and watch its belly. The groupers are the two big red fish. Within half an hour of reef time, Fang usually gives up there, and Moss sometimes does, but the spot and luck matter. Try the same with a shoal called to Fang every 20 seconds, or with Moss. Then close Nip, and give Fang its monopoly."
    </p>
    <p>
      <b>"With a keyboard,"</b>
      " Tab to the water and steer with the arrow keys. Enter meets a fish, plants a seedling, or takes hold of a station or a shoal until you press it again. While you hold a seedling, Tab goes to the cleaners on offer, and Enter picks one."
    </p>
    <shortcuts.Sheet commands={toolbar.commands}/>
    <button class="primary" on.click={on.close()}>"Back to the reef"</button>
  </Dialog>
}
