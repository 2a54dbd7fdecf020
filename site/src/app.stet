import widgets/dialog
import widgets/toasts
import widgets/tooltips
import ./panels/advice { AdviceCard }
import ./panels/bench { Bench, Tuner }
import ./panels/masthead { Masthead }
import ./panels/report { Report }
import ./panels/sheet { Sheet }
import ./scene/stage { Stage }
import ./sound/speaker { Speaker, WebAudio }
import ./state/commands
import ./state/scrolling
import ./state/sharing

with Speaker = WebAudio {}

task follow_link { await sharing.open_link() }

view Page() {
  <div
    class="game dark"
    style.min-height="{scrolling.least_height}px"
    on.keydown={commands.press(event)}
  >
    <Masthead/>
    <main>
      <Stage><AdviceCard/></Stage>
      <Tuner/>
      <Sheet/>
      <Bench/>
      <Report/>
    </main>
    <dialog.ConfirmDialog/>
    <toasts.ToastList/>
    <tooltips.Tooltips/>
  </div>
}
