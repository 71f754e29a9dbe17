import ./views/scene { Scene }

view Page() {
  <div class="app">
    <header>
      <h1>"Milling Machine Setup"</h1>
    </header>
    <main class="workshop">
      <div class="window"><Scene/></div>
    </main>
  </div>
}
