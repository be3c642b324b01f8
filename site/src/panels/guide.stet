// A dialog that explains what there is to see.
import widgets/dialog { Dialog }
import widgets/shortcuts
import ./toolbar

pub view Guide(on.close) {
  <Dialog class="guide" aria-label="Field guide" on.close={on.close()}>
    // The focus would otherwise go to the button, and scroll a small screen to the end.
    <h2 tabindex="-1" autofocus>"Field guide"</h2>
    <p>
      <b>"Cleaners"</b>
      " are the slim, striped wrasses. Each dark speck on a fish is a parasite, and each sparkle is one being eaten. A red ring is a stolen bite."
    </p>
    <p>
      <b>"Faces"</b>
      " show what each fish in a queue thinks of that cleaner, from green for trust to red. Only those who felt or saw a bite hold it against the cleaner, and grudges slowly fade."
    </p>
    <p>
      <b>"Residents"</b>
      " wear warm colors, and only visit stations near home. A white trail means that they have a choice, and an amber one that the cleaner knows they haven't."
    </p>
    <p>
      <b>"Travelers"</b>
      " come in from the open sea, in cool colors. If they're cheated they walk out, which leaves the cleaner wary for a while."
    </p>
    <p>
      <b>"Try"</b>
      " herding a shoal to Nip, and watch its bite risk fall. Then plant a rival beside it, or close every other station."
    </p>
    <p>
      <b>"With a keyboard,"</b>
      " Tab to the water and steer with the arrow keys. Enter meets a fish, plants a seedling, or takes hold of a station or a shoal until you press it again."
    </p>
    <shortcuts.Sheet commands={toolbar.commands}/>
    <button class="primary" on.click={on.close()}>"Back to the reef"</button>
  </Dialog>
}
