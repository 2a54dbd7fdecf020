// The list of nights, and the button that opens it.
import browser
import widgets/menus
import ../rules/calendar { NightNumber }
import ../rules/charted
import ../state/building
import ../state/commands
import ../state/storm
import ../state/tonight
import ./verdict { StarRow }

// The list has every charted night, and always one that hasn't been tried yet.
live furthest = max(building.furthest_night, max(charted.nights.size, tonight.number))
live last_listed = min(@furthest, calendar.last_night - 1) + 1

pub view NightList() {
  live typing = typed_number()

  // The widget would search for any digit or letter as for a name, even while it's closed. So this
  // hears each key first, and takes the digits, and any of the game's that come to its button.
  fn take_key(key: KeyboardEvent) {
    is_on_button = key.target?.as<Element>()?.id == "nights"
    if is_digit(key) {
      @typing.add(key.key)
      menus.open_menu("nights")
    } else if is_on_button and commands.press(key_event(key)) {
      menus.close_menu()
    } else {
      return
    }

    key.stop_propagation()
    key.prevent_default()
  }

  <div class="picker" on.mount={element.on_keydown(key => take_key(key), capture: true)}>
    <menus.Select id="nights" class="nights" popup_label="Nights">
      view label() {
        <span><span class="muted">"Night {tonight.number} "</span> {tonight.night.title}</span>
      }
      <OpenList typing={@typing}/>
    </menus.Select>
  </div>
}

view OpenList(typing: typed_number) {
  task follow_typing { await typing.highlight_each_number() }

  for number in 1..=@last_listed { <NightOption number={number}/> }
}

view NightOption(number: NightNumber) {
  <menus.Option
    id="night-{number}"
    selected={number == tonight.number}
    on.click={storm.go_to(number)}
  >
    <span class="muted">"{number}"</span>
    <span class="title">{calendar.title_of(number)}</span>
    <StarRow stars={building.best_stars(number)}/>
  </menus.Option>
}

// A night's number, as it's typed.
helper typed_number() {
  var digits = ""
  var typed_at = Clock.monotonic()

  pub fn add(digit: Str) {
    if Clock.monotonic() - @typed_at >= 1s { @digits = "" }
    @digits += digit
    @typed_at = Clock.monotonic()
  }

  // This runs for as long as the list is open, and the number ends with it.
  pub fn highlight_each_number() {
    on_exit(() => @digits = "")
    loop {
      seen = (copy @digits, @typed_at)

      // A list that has just been opened first highlights the open night.
      await next_draw()
      if seen.0.to_int() is some(number) and 1 <= number <= @last_listed {
        Window.focus("night-{number}")
      }

      await until (@digits, @typed_at) != seen
    }
  }
}

fn is_digit(key: KeyboardEvent) -> Bool {
  key.key.parse_digits(10) is not none and not (key.ctrl_key or key.alt_key or key.meta_key)
}

// The browser's event, as a handler would be given it.
fn key_event(key: KeyboardEvent) -> KeyEvent {
  KeyEvent {
    key: key.key,
    code: key.code,
    shift: key.shift_key,
    ctrl: key.ctrl_key,
    alt: key.alt_key,
    meta: key.meta_key,
    repeat: key.repeat,
  }
}
