// What the keeper has been asked, and has said, about the towers that stand.
import ../rules/calendar { NightNumber }
import ../rules/headland { Tower }
import ../rules/keeper { Advice, Reply }
import ../rules/land { Plot }
import ./building
import ./dragging
import ./pins
import ./storm
import ./tonight
import ./workshop

// If the reply is advice, the first ask gets only a nudge.
pub data Answer {
  number: NightNumber,
  towers: List<Tower>,
  pins: List<Tower>,
  reply: Reply,
  asks: Int = 1,
}

var latest: Answer? = none

// An answer is good only for the night, the towers and the pins that it was given for.
pub live answer: Answer? = if @latest is some(given)
    and given.number == tonight.number
    and given.towers == building.saved.towers
    and given.pins == pins.towers {
  given
} else {
  none
}

// Undo may bring those towers back, but not the answer.
task forget_old_answer {
  run while @latest is not none and @answer is none

  dismiss()
}

// The advice, once he has told the whole of it.
pub live told: Advice? = if @answer is some(given)
    and given.asks > 1
    and given.reply is :advice(advice) {
  advice
} else {
  none
}

pub live marked: Plot? = match @answer?.reply {
  some(:advice(advice)) => advice.step.plot()
  some(:unpin(tower)) => tower.plot
  some(:let_the_storm_in) | none => none
}

pub live destination: Plot? = if @told?.step is some(:move(_, plot)) { plot } else { none }

pub fn ask() {
  storm.calm()
  dragging.end(:stopped)
  if @answer is some(given) { @latest = Answer { ..given, asks: given.asks + 1 } } else { nudge() }

  // "Do it" is then one Tab away, and a stray Enter can't press it.
  if @told is not none { Window.focus("advice") }

  // The advice is at the foot of the picture, and comes first if there's no room for both.
  Window.scroll_into_view("stage")
  Window.scroll_into_view("advice")
}

fn nudge() {
  reply = keeper.reply(tonight.night, building.saved, pins.towers)
  @latest = Answer {
    number: tonight.number,
    towers: building.saved.towers,
    pins: pins.towers,
    reply,
  }

  match reply {
    :advice(advice) => {
      if not advice.step.adds_a_tower() { workshop.perform(:select(advice.step.plot())) }
      if advice.gust is some(time) { tonight.pick_gust(time) }
    }
    :unpin(tower) => workshop.perform(:select(tower.plot))
    :let_the_storm_in => {}
  }
}

pub fn do_it() {
  // Keeping a cut that's still being dragged changes the towers, and so takes the advice away.
  dragging.end(:stopped)
  step = copy @told?.step else return
  workshop.perform(:take_step(step))
}

pub fn dismiss() { @latest = none }
