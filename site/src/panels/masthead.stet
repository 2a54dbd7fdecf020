// The bar along the top of the page.
import icons { Icon }
import storage
import ../sound/speaker { Speaker }

pub view Masthead() {
  <header>
    <h1>"Pipes on the Headland"</h1>
    <div class="tools"><Mute/></div>
  </header>
}

view Mute() {
  live muted = storage.slot("muted", false)

  task follow_setting {
    restart on @muted.value

    Speaker.set_muted(@muted.value)
  }

  <button
    class="ghost icon"
    aria-label="Mute"
    data-tip="Mute"
    aria-pressed={@muted.value}
    on.click={@muted.set(not @muted.value)}
  >
    <Icon name={if @muted.value { icons.volume_x } else { icons.volume_2 }}/>
  </button>
}
