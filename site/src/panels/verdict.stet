// The line above the score, which sums up the latest storm.
import icons { Icon }
import ../rules/calendar { NightNumber }
import ../rules/night { Stars }
import ../state/storm { Performance }
import ../state/tonight

fn remark(stars: Stars, par: Int) -> Text {
  match stars {
    0 => "The tune has holes in it."
    1 => "Every note is there. Now quiet the howls."
    2 => "Flawless! The keeper does it with {par} towers, though."
    3 => "The whole coast is listening."
  }
}

pub view Verdict() {
  <div class="verdict" role="status">
    if storm.is_blowing {
      <p class="remark">"The storm is playing {tonight.night.title}…"</p>
    } else if storm.is_outdated {
      <p class="remark">"The towers have changed since these marks were made."</p>
    } else if storm.latest is some(performance) {
      if performance.is_over {
        <Tally performance={performance}/>
      } else {
        <p class="remark">"The storm was stopped before the end."</p>
      }
    } else {
      <p class="remark">
        "For three stars, play all {tonight.night.note_count()} notes with no howls, on {tonight.night.par()} towers."
      </p>
    }
  </div>
}

view Tally(performance: Performance) {
  (missing, howls) = (performance.score.count(:missing), performance.score.count(:howl))

  <StarRow stars={performance.stars}/>
  <p class="remark">{remark(performance.stars, tonight.night.par())}</p>
  <ul class="tally">
    <li class="played">
      "{performance.score.count(:played)} of {tonight.night.note_count()} played"
    </li>
    if missing > 0 { <li class="missing">"{missing} missing"</li> }
    if howls > 0 { <li class="howl">{howls.with_noun("howl", "howls")}</li> }
  </ul>
  if performance.stars > 0 and NightNumber.of(tonight.number + 1) is some(next) {
    <button class="primary next" on.click={storm.go_to(next)}>
      "Next night" <Icon name={icons.arrow_right}/>
    </button>
  }
}

pub view StarRow(stars: Stars) {
  <span class="star-row" role="img" aria-label="{stars} of 3 stars">
    "{"★".repeat(stars)}{"☆".repeat(3 - stars)}"
  </span>
}
