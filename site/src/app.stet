import ./rules/charted
import ./scene/scenery { Scenery }

view Page() {
  <div class="game dark">
    <h1>"Pipes on the Headland"</h1>
    <Scenery ground={charted.nights[0].land}/>
  </div>
}
