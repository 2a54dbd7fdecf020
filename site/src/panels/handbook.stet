// The rules of the game, and its keys.
import widgets/dialog
import widgets/shortcuts
import ../rules/pipe { Kind }
import ../state/commands

pub view Handbook(on.close) {
  <dialog.Dialog class="handbook" aria-label="The keeper's handbook" on.close={on.close()}>
    <header>
      <h2>"The keeper's handbook"</h2>
      <button on.click={on.close()}>"Close"</button>
    </header>
    <div class="pages">
      <Rules/>
      <div>
        <h3>"Keys"</h3>
        <shortcuts.Sheet commands={commands.all}/>
      </div>
    </div>
  </dialog.Dialog>
}

view Rules() {
  <div>
    <h3>"Pipes"</h3>
    <p>
      "A longer pipe has a lower note. It needs enough wind to speak, and too much makes it jump."
    </p>
    <ul>
      for kind in Kind.all {
        <li>
          "A {kind.name} speaks above {kind.threshold} knots, "
          "and jumps {kind.jump_name} above {kind.jump_threshold}."
        </li>
      }
    </ul>
    <h3>"Shelter"</h3>
    <p>
      "Every tower throws a wake straight downwind. It's one plot long, two from a length of 6 m, "
      "and three from 9 m. A crag's is two. Each wake over a plot halves its wind, rounding down."
    </p>
    <h3>"Mouths"</h3>
    <p>
      "A mouth takes all of the wind that it faces, half of a wind from the next point of the "
      "compass, and none of any other."
    </p>
    <h3>"The score"</h3>
    <p>
      "A note is played if a pipe sounds it during its own gust, and otherwise it's missing. Any "
      "other sound is a howl, even a second pipe on the right note."
    </p>
    <p>
      "Play every note for one star, with no howls for two, and with no more towers than the keeper "
      "for three."
    </p>
    <h3>"Asking the keeper"</h3>
    <p>
      "Ask once for a nudge: he marks the tower or the plot to look at. Ask again for the whole "
      "step, and make it yourself or press “Do it”. It costs no stars, and one Undo takes it back."
    </p>
    <p>
      "He picks the one change that leaves the fewest missing notes and howls, and never changes a "
      "tower that matches his plan. If no change helps, he lends you a tower of his, and things may "
      "get worse first. Once his whole plan stands, he pulls down the rest. Keep doing as he says, "
      "and the storm will give you three stars."
    </p>
    <h3>"Pins"</h3>
    <p>
      "Select a tower and press “Pin”, and the keeper leaves it alone. If that leaves him no step, "
      "he asks you to unpin one. You can still change a pinned tower, but its pin then comes off, "
      "and Undo doesn't bring it back. Pins stay in this tab, until you reload or open another night."
    </p>
  </div>
}
