import widgets/toasts
import ./panels/bench { Bench }
import ./panels/sheet { Sheet }
import ./scene/stage { Stage }

view Page() {
  <div class="game dark">
    <header>
      <h1>"Pipes on the Headland"</h1>
    </header>
    <main>
      <Stage/>
      <Bench/>
      <Sheet/>
    </main>
    <toasts.ToastList/>
  </div>
}
