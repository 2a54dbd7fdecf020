// The bar along the top of the page.
import icons { Icon }
import storage
import ../sound/speaker { Speaker }
import ../state/sharing
import ./advice { AskButton }
import ./handbook { Handbook }
import ./night_list { NightList }
import ./tool { Tool }

pub view Masthead() {
  var shows_handbook = false

  <header>
    <h1>"Pipes on the Headland"</h1>
    <NightList/>
    <div class="tools">
      <AskButton/>
      <Tool label="Copy a link to these towers" on.click={sharing.copy_link()}>
        <Icon name={icons.link}/>
      </Tool>
      <Mute/>
      <Tool label="How to play" on.click={@shows_handbook = true}>
        <Icon name={icons.book_open}/>
      </Tool>
    </div>
  </header>
  if @shows_handbook { <Handbook on.close={@shows_handbook = false}/> }
}

view Mute() {
  live muted = storage.slot("muted", false)

  task follow_setting {
    restart on @muted.value

    Speaker.set_muted(@muted.value)
  }

  <Tool label="Mute" aria-pressed={@muted.value} on.click={@muted.set(not @muted.value)}>
    <Icon name={if @muted.value { icons.volume_x } else { icons.volume_2 }}/>
  </Tool>
}
