import icons { Icon }
import site
import ./state/library
import ./state/practice
import ./views/study { Study }

const config = site.Config { base: "./" }

view Page() {
  <div class="app">
    <header class="masthead">
      <h1><Icon name={icons.compass}/>"Blank Map"</h1>
      <p class="map-title">{library.open_map?.title else ""}</p>
    </header>
    <main>
      if practice.current is some(session) { <Study session={session}/> }
    </main>
  </div>
}
