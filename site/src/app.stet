import ./views/axis_panel { AxisPanel }
import ./views/notice { Notice }
import ./views/scene { Scene }

view Page() {
  <div class="app">
    <header>
      <h1>"Milling Machine Setup"</h1>
    </header>
    <main class="workshop">
      <div class="window"><Scene/><Notice/></div>
      <div class="axes"><AxisPanel axis={:x}/><AxisPanel axis={:y}/></div>
    </main>
  </div>
}
