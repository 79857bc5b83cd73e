// The words and buttons that lie over the canopy.
import icons { Icon }
import widgets/dialog
import widgets/shortcuts
import widgets/toasts
import widgets/tooltips
import ./controls { Command }
import ./tally { Tally }

pub view Panel(tally: Tally) {
  <header>
    <h1>"Streets That Fold Together"</h1>
    <p>
      if controls.is_pruning { "Tap a leaf to prune it. " } else { "Tap a leaf to dab honeydew. " }
      if controls.is_holding_by_key {
        "Holding a twig. Press B to let go."
      } else {
        "Drag one to bend its twig. Scroll to zoom."
      }
    </p>
  </header>
  <footer>
    <dl>
      <Figure name="Ants" count={tally.ants}/>
      <Figure name="Teams" count={tally.teams}/>
      <Figure name="Silk" count={tally.silk}/>
      <Figure name="Streets" count={tally.streets}/>
      <Figure name="Rooms" count={tally.rooms}/>
    </dl>
    <div role="group" aria-label="Controls">
      <Tool command={:pause} is_on={controls.is_paused}><Icon name={icons.pause}/></Tool>
      <Tool command={:hurry} is_on={controls.is_hurried}><Icon name={icons.fast_forward}/></Tool>
      <Tool command={:follow} is_on={controls.is_following}><Icon name={icons.focus}/></Tool>
      <Tool command={:prune} is_on={controls.is_pruning}><Icon name={icons.scissors}/></Tool>
      <Tool command={:gust}><Icon name={icons.wind}/></Tool>
      <Tool command={:replant}><Icon name={icons.sprout}/></Tool>
      <Tool command={:help}><Icon name={icons.info}/></Tool>
    </div>
  </footer>
  if controls.ring is some(at) {
    <div class="ring" style.left="{at.x * 100}%" style.top="{at.y * 100}%"></div>
  }
  <toasts.ToastList/>
  <tooltips.Tooltips/>
  if controls.shows_help { <Help/> }
}

view Figure(name: Str, count: Int) {
  <div><dt>{name}</dt><dd>"{count}"</dd></div>
}

view Tool(command: Command, is_on: Bool? = none, children: view()) {
  <button
    class="ghost icon"
    aria-label={command.label}
    aria-pressed={is_on}
    data-tip={command.label}
    on.click={controls.run(command, event.time_stamp)}
  >
    children()
  </button>
}

view Help() {
  <dialog.Dialog aria-label="How it works" on.close={controls.close_help()}>
    // The focus would otherwise start on Close, and scroll a small window to the end.
    <h2 tabindex="-1" autofocus>"How it works"</h2>
    <p>
      "Weaver ants haul living leaves together, and sew them with silk from their larvae. "
      "Each finished seam is a street, and a ring of seams encloses a room."
    </p>
    <ul>
      <li>"A free ant joins the strongest nearby team that's making progress."</li>
      <li>"Ants cross between leaves only at a contact, a chain or a seam."</li>
      <li>"Each stitch takes one unit of a larva's silk, and the edges have to be touching."</li>
    </ul>
    <p>
      "Honeydew draws the town toward it, and feeds the larvae. Bend a twig gently to close a gap, "
      "or hard to tear its seams. Scroll or pinch to look closer, or use +, - and the arrows. "
      "The camera follows the town until you move it, and again when you ask. "
      "With no pointer, steer a ring to a leaf or a twig with the keys below."
    </p>
    <p>
      "Once the town is whole, or after fifteen minutes, its oldest leaves turn gold, one every 30 "
      "seconds. A leaf turns for 30 seconds and then withers. It falls when its last ant has walked "
      "off, and its stitches and rooms go with it. If an ant is still there after a minute, it "
      "revives. Ten seconds after a fall the stalk buds, and 30 seconds later there's a new leaf to "
      "sew in."
    </p>
    <p>
      "To start a leaf turning yourself, choose Prune a leaf, and then tap a green one, or "
      "press Escape to leave it be. The nest "
      "never turns, and at most six leaves can be turning or growing back. To save a leaf that's "
      "turning, dab honeydew on it."
    </p>
    <p>
      "A gust strips the turning leaves, whether it's yours or the one at dawn. A leaf with ants on "
      "it hangs on until they've walked off, and a dab can't save it."
    </p>
    <shortcuts.Sheet commands={controls.commands}/>
    <footer><button class="primary" on.click={controls.close_help()}>"Close"</button></footer>
  </dialog.Dialog>
}
