// The bar along the top of the page.
import browser
import icons { Icon }
import storage
import widgets/menus
import ../rules/calendar { NightNumber }
import ../rules/charted
import ../sound/speaker { Speaker }
import ../state/building
import ../state/commands
import ../state/sharing
import ../state/storm
import ../state/tonight
import ./advice { AskButton }
import ./handbook { Handbook }
import ./tool { Tool }
import ./verdict { StarRow }

// The digits of the number that's being typed in the list of nights, and when the last one came.
var digits = ""
var typed_at = Clock.monotonic()

// This hears a key before the list does, which would search for it as for a name.
fn type_digit(key: KeyboardEvent) {
  if key.key.parse_digits(10) is none or key.ctrl_key or key.alt_key or key.meta_key { return }
  key.stop_propagation()
  key.prevent_default()
  if Clock.monotonic() - @typed_at >= 1s { @digits = "" }
  @digits += key.key
  @typed_at = Clock.monotonic()
  menus.open_menu("nights")
}

pub view Masthead() {
  var shows_handbook = false

  <header>
    <h1>"Pipes on the Headland"</h1>
    <NightPicker/>
    <div class="tools">
      <AskButton/>
      <Tool label="Copy a link to these towers" on.click={sharing.copy_link()}>
        <Icon name={icons.link}/>
      </Tool>
      <Mute/>
      <Tool label="How to play" on.click={@shows_handbook = true}>
        <Icon name={icons.book_open}/>
      </Tool>
    </div>
  </header>
  if @shows_handbook { <Handbook on.close={@shows_handbook = false}/> }
}

// The list has every charted night, and always one that hasn't been tried yet.
view NightPicker() {
  live furthest = max(building.furthest_night, max(charted.nights.size, tonight.number))
  live last_listed = min(@furthest, calendar.last_night - 1) + 1

  // The list's button opens the list at any letter, to search it, and keeps that key from the page.
  fn leave_to_game(key: KeyEvent) {
    if commands.press(key) {
      key.stop_propagation()
      menus.close_menu()
    }
  }

  <div class="picker" on.mount={element.on_keydown(key => type_digit(key), capture: true)}>
    <menus.Select id="nights" class="nights" popup_label="Nights" on.keydown={leave_to_game(event)}>
      view label() {
        <span><span class="muted">"Night {tonight.number} "</span> {tonight.night.title}</span>
      }
      <NightOptions last_listed={@last_listed}/>
    </menus.Select>
  </div>
}

view NightOptions(last_listed: NightNumber) {
  task highlight_typed_night {
    restart on @digits, @typed_at

    number = @digits.to_int() else return

    // A list that has just been opened first highlights the open night.
    await next_draw()
    if 1 <= number <= last_listed { Window.focus("night-{number}") }
  }

  task forget_digits_on_closing {
    on_exit(() => @digits = "")
    await until false
  }

  for number in 1..=last_listed { <NightOption number={number}/> }
}

view NightOption(number: NightNumber) {
  <menus.Option
    id="night-{number}"
    selected={number == tonight.number}
    on.click={storm.go_to(number)}
  >
    <span class="muted">"{number}"</span>
    <span class="title">{calendar.title_of(number)}</span>
    <StarRow stars={building.best_stars(number)}/>
  </menus.Option>
}

view Mute() {
  live muted = storage.slot("muted", false)

  task follow_setting {
    restart on @muted.value

    Speaker.set_muted(@muted.value)
  }

  <Tool label="Mute" aria-pressed={@muted.value} on.click={@muted.set(not @muted.value)}>
    <Icon name={if @muted.value { icons.volume_x } else { icons.volume_2 }}/>
  </Tool>
}
