// The keyboard's shortcuts.
import widgets/shortcuts { Command }
import ../rules/compass { Point }
import ./asking
import ./dragging
import ./storm
import ./tonight
import ./workshop

pub type Action =
  | play
  | ask
  | gust(Int)
  | lengthen(Int)
  | turn(Int)
  | move(Point)
  | pin
  | pull_down
  | let_go
  | undo
  | redo

pub const all: List<Command<Action>> = [
  Command { id: :play, label: "Start or stop the storm", keys: "p" },
  Command { id: :ask, label: "Ask the keeper", keys: "k" },
  Command { id: :gust(-1), label: "Earlier gust", keys: "left" },
  Command { id: :gust(1), label: "Later gust", keys: "right" },
  Command { id: :lengthen(1), label: "Longer pipe", keys: "r" },
  Command { id: :lengthen(-1), label: "Shorter pipe", keys: "f" },
  Command { id: :turn(-1), label: "Turn the mouth left", keys: "q" },
  Command { id: :turn(1), label: "Turn the mouth right", keys: "e" },
  Command { id: :move(:north), label: "Move north", keys: "w" },
  Command { id: :move(:west), label: "Move west", keys: "a" },
  Command { id: :move(:south), label: "Move south", keys: "s" },
  Command { id: :move(:east), label: "Move east", keys: "d" },
  Command { id: :pin, label: "Pin or unpin the tower", keys: "n" },
  Command { id: :pull_down, label: "Pull the tower down", keys: "x" },
  Command { id: :let_go, label: "Let go, and close the advice", keys: "escape" },
  Command { id: :undo, label: "Undo", keys: "mod+z" },
  Command { id: :redo, label: "Redo", keys: "mod+shift+z" },
]

var listener = shortcuts.Listener()

// Returns false if the key isn't one of the game's.
pub fn press(key: KeyEvent) -> ignorable Bool {
  chosen = @listener.press(key, all) else return false
  dragging.end(if chosen == :let_go { :abandoned } else { :stopped })
  match chosen {
    :play => if not key.repeat { storm.toggle() }
    :ask => if not key.repeat { asking.ask() }
    :gust(steps) => storm.try_gust((tonight.time + steps).floor_mod(tonight.night.beats.size))
    :lengthen(marks) => workshop.lengthen(marks)
    :turn(steps) => workshop.turn(steps)
    :move(toward) => workshop.move_toward(toward)
    :pin => if not key.repeat { workshop.perform(:toggle_pin) }
    :pull_down => workshop.pull_down()
    :let_go => {
      workshop.perform(:select(none))
      asking.dismiss()
    }
    :undo => workshop.perform(:undo)
    :redo => workshop.perform(:redo)
  }

  true
}
