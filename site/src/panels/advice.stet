// What the keeper says when he's asked for a step.
import icons { Icon }
import ../rules/headland { Tower }
import ../rules/keeper { Advice, Counts, Reply }
import ../rules/pipe { Pipe }
import ../rules/pitch
import ../rules/step { Step }
import ../state/asking
import ../state/dragging

fn the(tower: Tower) -> Text { "the {tower.pipe.title()} at {tower.plot.name()}" }

fn one(fitted: Pipe) -> Text {
  title = fitted.title()
  if title[0] is 'A' | 'E' | 'F' { "an {title}" } else { "a {title}" }
}

fn in_full(tower: Tower) -> Text {
  "{one(tower.pipe)} facing {tower.mouth.title} at {tower.plot.name()}"
}

fn nudge(advice: Advice) -> Text {
  sight = match advice.step {
    :lend(tower, some(replaced)) if replaced.plot == tower.plot => "the plot at {tower.plot.name()}"
    :raise(tower) | :lend(tower, _) => "the empty plot at {tower.plot.name()}"
    :pull_down(tower) | :turn(tower, _) | :cut(tower, _) | :swap(tower, _) | :move(tower, _) =>
      the(tower)
  }

  if advice.gust is some(time) {
    "Look at {sight}, in gust {time + 1}."
  } else {
    "Look at {sight}."
  }
}

fn new_pipe(step: Step) -> Pipe {
  step.new_tower()?.pipe else panic("this step leaves no tower")
}

fn instruction(step: Step) -> Text {
  match step {
    :pull_down(tower) => "Pull down {the(tower)}."
    :turn(tower, mouth) => "Turn {the(tower)} to face {mouth.title}."
    :cut(tower, _) => "Cut {the(tower)} to {pitch.name(new_pipe(step).base_note())}."
    :swap(tower, _) => "Swap {the(tower)} for {one(new_pipe(step))}."
    :move(tower, plot) => "Move {the(tower)} to {plot.name()}."
    :raise(tower) => "Raise {in_full(tower)}."
    :lend(tower, replaced) => {
      instead = if replaced is some(other) {
        "in place of {the(other)}"
      } else {
        "replacing nothing"
      }

      "From my plan, take {in_full(tower)}, {instead}."
    }
  }
}

fn tally(counts: Counts) -> Text {
  missing = if counts.missing == 0 { "none missing" } else { "{counts.missing} missing" }
  howls = if counts.howls == 0 { "no howls" } else { counts.howls.with_noun("howl", "howls") }
  "{missing} and {howls}"
}

pub view AskButton() {
  <button id="ask" class="ghost" aria-keyshortcuts="K" on.click={asking.ask()}>
    <Icon name={icons.message_circle_question_mark}/>
    "Ask the keeper"
  </button>
}

// The status is there even while he's silent, so that a screen reader hears him begin. It's drawn
// afresh at each ask, so that it hears him repeat himself.
pub view AdviceCard() {
  <div class="foot">
    <div
      id="advice"
      class="keeper"
      class.speaking={asking.answer is not none}
      role="group"
      aria-label="The keeper's advice"
      tabindex="-1"
    >
      <div class="words" role="status">
        if asking.answer is some(answer) { <Words key={answer.asks} reply={answer.reply}/> }
      </div>
      if asking.answer is not none { <Replies/> }
    </div>
  </div>
}

view Replies() {
  // Either reply goes with the advice, so the focus goes back to where he's asked. That may scroll
  // the page, so no drag can go on.
  fn leave() {
    dragging.end(:stopped)
    Window.focus("ask")
  }

  <div class="replies" on.click={leave()}>
    if asking.told is not none {
      <button class="primary small" on.click={asking.do_it()}>"Do it"</button>
    }
    <button class="ghost icon small" aria-label="Close the advice" on.click={asking.dismiss()}>
      <Icon name={icons.x}/>
    </button>
  </div>
}

view Words(reply: Reply) {
  if asking.told is some(told) {
    <p>{instruction(told.step)}</p>
    <p class="aside">
      "That takes {tally(told.before)} to {tally(told.after)}."
      if told.step is :lend(_, _) { " Things may get worse first." }
    </p>
  } else if reply is :advice(hinted) {
    <p>{nudge(hinted)}</p>
    <p class="aside">"Ask me again for the whole step."</p>
  } else if reply is :unpin(tower) {
    <p>"I can do no more with your pins in."</p>
    <p class="aside">"Unpin {the(tower)}, and ask me again."</p>
  } else {
    <p>"Now let the storm in."</p>
  }
}
