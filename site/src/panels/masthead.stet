// The bar along the top of the page.
import icons { Icon }
import storage
import widgets/menus
import ../rules/calendar { NightNumber }
import ../rules/charted
import ../sound/speaker { Speaker }
import ../state/commands
import ../state/sharing
import ../state/storm
import ../state/workshop
import ./advice { AskButton }
import ./handbook { Handbook }
import ./tool { Tool }
import ./verdict { StarRow }

pub view Masthead() {
  var shows_handbook = false

  <header>
    <h1>"Pipes on the Headland"</h1>
    <NightPicker/>
    <div class="tools">
      <AskButton/>
      <Tool label="Copy a link to these towers" on.click={sharing.copy_link()}>
        <Icon name={icons.link}/>
      </Tool>
      <Mute/>
      <Tool label="How to play" on.click={@shows_handbook = true}>
        <Icon name={icons.book_open}/>
      </Tool>
    </div>
  </header>
  if @shows_handbook { <Handbook on.close={@shows_handbook = false}/> }
}

// The list has every charted night, and always one that hasn't been tried yet.
view NightPicker() {
  live furthest = max(workshop.progress.furthest(), max(charted.nights.size, workshop.number))
  live last_listed = min(@furthest, calendar.last_night - 1) + 1

  // The list's button opens the list at any letter, to search it, and keeps that key from the page.
  fn leave_to_game(key: KeyEvent) {
    if commands.press(key) {
      key.stop_propagation()
      menus.close_menu()
    }
  }

  <menus.Select id="nights" class="nights" popup_label="Nights" on.keydown={leave_to_game(event)}>
    view label() {
      <span><span class="muted">"Night {workshop.number} "</span> {workshop.night.title}</span>
    }
    for number in 1..=@last_listed { <NightOption number={number}/> }
  </menus.Select>
}

view NightOption(number: NightNumber) {
  <menus.Option selected={number == workshop.number} on.click={storm.go_to(number)}>
    <span class="muted">"{number}"</span>
    <span class="title">{calendar.title_of(number)}</span>
    <StarRow stars={workshop.progress.best(number)}/>
  </menus.Option>
}

view Mute() {
  live muted = storage.slot("muted", false)

  task follow_setting {
    restart on @muted.value

    Speaker.set_muted(@muted.value)
  }

  <Tool label="Mute" aria-pressed={@muted.value} on.click={@muted.set(not @muted.value)}>
    <Icon name={if @muted.value { icons.volume_x } else { icons.volume_2 }}/>
  </Tool>
}
