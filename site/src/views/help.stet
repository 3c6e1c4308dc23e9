// The exhibit's placard, and the key to its map.
import widgets/dialog { Dialog }
import widgets/shortcuts
import ./commands { shortcut_keys }

pub view Legend() {
  <ul class="legend">
    <li class="essential">"Essential"</li>
    <li class="protected">"Protected"</li>
    <li class="refuge">"Home"</li>
    <li class="alarm">"Stranded"</li>
  </ul>
}

pub view Help(on.close) {
  <Dialog aria-label="How it works" class="help" on.close={on.close()}>
    // The focus would otherwise go to the button, and scroll a short window to the end.
    <h2 tabindex="-1" autofocus>"Why one small marsh can matter to a continent"</h2>
    <p>
      "Each speck is one of 100,000 birds. It burns fat for every kilometer, and never takes off "
      "without enough to land. At each stop it wheels in a queue until there's a place to feed. A "
      "crowded marsh is grazed brown, and then feeds its birds more slowly."
    </p>
    <p>
      "Routes are worked out backward from the journey's end, allowing for range, queues and food. "
      "If a species has no route without some marsh, that one gets an orange ring. Birds that can "
      "go no farther turn red, and wait for your help."
    </p>
    <p>
      "A species' forecast is the planner's guess at its journey, from today's queues and food. "
      "Most birds take longer."
    </p>
    <p>
      "When a season turns, a report counts the birds that arrived, which are those resting where "
      "the season leads. Beside them are those that arrived on an untouched flyway, which has the "
      "same birds and the same droughts, but none of your changes."
    </p>
    <p>
      "Small differences can be chance. Draining a marsh that no bird uses has shifted a species by "
      "1,712 within six seasons."
    </p>
    <p>
      "Choose a species' name to follow it, and zoom in to see the skeins. When you're adding a "
      "marsh, hatching shows where just one would close a gap."
    </p>
    <p class="muted">"The places and the species are real, but the numbers are made up."</p>
    <shortcuts.Sheet commands={shortcut_keys}/>
    <button class="primary" on.click={on.close()}>"Back to the birds"</button>
  </Dialog>
}
