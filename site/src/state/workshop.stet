// The night that's being worked on, its towers, and the tower and the gust that are picked out.
import widgets/toasts
import ../rules/charted
import ../rules/headland { Refusal, Tower }
import ../rules/land { Plot }
import ../rules/pipe { Pipe }
import ../rules/reading

const new_pipe_note = 67

pub live night = charted.nights[0]
pub var headland = charted.nights[0].build([])
pub var time: Size = 0
var selected_plot: Plot? = none

pub live selected: Tower? = if @selected_plot is some(plot) {
  @headland.tower_at(plot)
} else {
  none
}

pub live beat = @night.beats[@time]
pub live readings = reading.readings(@headland, @beat)

table explain(refusal: Refusal) -> Str {
  :not_turf      => "A tower has to stand on open turf."
  :occupied      => "Another tower stands there."
  :no_pipes_left => "All of tonight's pipes are in use. Move a tower, or pull one down."
  :no_tower      => "That tower has gone."
}

pub fn select(plot: Plot?) { @selected_plot = plot }

// A new tower faces the wind that's blowing, and is of the same kind as the last one picked.
pub fn raise(plot: Plot) {
  kind = @selected?.pipe.kind else @night.kinds[0]
  @headland.raise(Tower {
    plot,
    pipe: Pipe.tuned(kind, new_pipe_note),
    mouth: @beat.gust.from,
  }) catch refusal {
    toasts.show(explain(refusal), kind: :warning)
    return
  }

  @selected_plot = plot
}
