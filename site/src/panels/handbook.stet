// The rules of the game, and its keys.
import widgets/dialog
import widgets/shortcuts
import ../rules/pipe { Kind }
import ../state/commands

pub view Handbook(on.close) {
  <dialog.Dialog class="handbook" aria-label="The keeper's handbook" on.close={on.close()}>
    <header>
      <h2>"The keeper's handbook"</h2>
      <button on.click={on.close()}>"Close"</button>
    </header>
    <div class="pages">
      <Rules/>
      <div>
        <h3>"Keys"</h3>
        <shortcuts.Sheet commands={commands.all}/>
      </div>
    </div>
  </dialog.Dialog>
}

view Rules() {
  <div>
    <h3>"Pipes"</h3>
    <p>
      "A longer pipe has a lower note. It needs enough wind to speak, and too much makes it jump."
    </p>
    <ul>
      for kind in Kind.all {
        <li>
          "A {kind.name} speaks above {kind.threshold} knots, "
          "and jumps {kind.jump_name} above {kind.jump_threshold}."
        </li>
      }
    </ul>
    <h3>"Shelter"</h3>
    <p>
      "Every tower throws a wake straight downwind. It's one plot long, two from a length of 6 m, "
      "and three from 9 m. A crag's is two. Each wake over a plot halves its wind, rounding down."
    </p>
    <h3>"Mouths"</h3>
    <p>
      "A mouth takes all of the wind that it faces, half of a wind from the next point of the "
      "compass, and none of any other."
    </p>
    <h3>"The score"</h3>
    <p>
      "A note is played if a pipe sounds it during its own gust, and otherwise it's missing. Any "
      "other sound is a howl, even a second pipe on the right note."
    </p>
    <p>
      "Play every note for one star, with no howls for two, and with no more towers than the keeper "
      "for three."
    </p>
  </div>
}
