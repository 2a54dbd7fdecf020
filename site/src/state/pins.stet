// The towers that the keeper has to leave alone.
import ../rules/headland { Tower }

// All of them stand.
pub var towers: List<Tower> = []

pub fn toggle(tower: Tower) {
  if @towers.has(tower) { @towers.retain(other => other != tower) } else { @towers.push(tower) }
}

// This is done at each change, and not by a task, since one key can keep a cut and also undo it.
pub fn drop_loose(standing: [Tower]) { @towers = @towers.filter(tower => standing.has(tower)) }

pub fn clear() { @towers.clear() }
