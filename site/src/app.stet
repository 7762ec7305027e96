import icons { Icon }
import ./pairs/pairs_screen { PairsScreen }

view Page() {
  <div class="app">
    <header class="top-bar">
      <span class="logo"><Icon name={icons.blend}/>"Two by Two"</span>
    </header>
    <main><PairsScreen/></main>
  </div>
}
