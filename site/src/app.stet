import widgets/toasts
import ./scene/stage { Stage }

view Page() {
  <div class="game dark">
    <header>
      <h1>"Pipes on the Headland"</h1>
    </header>
    <main>
      <Stage/>
    </main>
    <toasts.ToastList/>
  </div>
}
