// The bar along the top of the page.
import icons { Icon }
import storage
import widgets/menus
import ../rules/calendar { NightNumber }
import ../rules/charted
import ../sound/speaker { Speaker }
import ../state/storm
import ../state/workshop
import ./tool { Tool }
import ./verdict { StarRow }

pub view Masthead() {
  <header>
    <h1>"Pipes on the Headland"</h1>
    <NightPicker/>
    <div class="tools"><Mute/></div>
  </header>
}

view NightPicker() {
  <menus.Select id="nights" class="nights" popup_label="Nights">
    view label() {
      <span><span class="muted">"Night {workshop.number} "</span> {workshop.night.title}</span>
    }
    for i, night in charted.nights key i { <NightOption number={i + 1} title={night.title}/> }
  </menus.Select>
}

view NightOption(number: NightNumber, title: Str) {
  <menus.Option selected={number == workshop.number} on.click={storm.go_to(number)}>
    <span class="muted">"{number}"</span>
    <span class="title">{title}</span>
    <StarRow stars={workshop.progress.best(number)}/>
  </menus.Option>
}

view Mute() {
  live muted = storage.slot("muted", false)

  task follow_setting {
    restart on @muted.value

    Speaker.set_muted(@muted.value)
  }

  <Tool label="Mute" aria-pressed={@muted.value} on.click={@muted.set(not @muted.value)}>
    <Icon name={if @muted.value { icons.volume_x } else { icons.volume_2 }}/>
  </Tool>
}
