import widgets/dialog
import widgets/toasts
import widgets/tooltips
import ./panels/bench { Bench }
import ./panels/masthead { Masthead }
import ./panels/sheet { Sheet }
import ./scene/stage { Stage }
import ./sound/speaker { Speaker, WebAudio }

with Speaker = WebAudio {}

view Page() {
  <div class="game dark">
    <Masthead/>
    <main>
      <Stage/>
      <Bench/>
      <Sheet/>
    </main>
    <dialog.ConfirmDialog/>
    <toasts.ToastList/>
    <tooltips.Tooltips/>
  </div>
}
