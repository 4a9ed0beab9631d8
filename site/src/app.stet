import icons { Icon }
import site
import widgets/tabs
import ./state/library
import ./state/practice
import ./views/quiz { Quiz }
import ./views/study { Study }

const config = site.Config { base: "./" }

table Screen | label: Str {
  drill      | "Drill"
  study      | "Study"
}

view Page() {
  var screen = Screen.drill

  <div class="app">
    <header class="masthead">
      <h1><Icon name={icons.compass}/>"Blank Map"</h1>
      <p class="map-title">{library.open_map?.title else ""}</p>
      <tabs.Tabs
        id="screens"
        aria-label="Screens"
        items={Screen.all}
        selected={@screen}
        on.select={@screen = value}
      >
        view label(tab) { {tab.label} }
      </tabs.Tabs>
    </header>
    <main>
      <tabs.Panel id="screens">
        if practice.current is some(session) {
          match @screen {
            :drill => <Quiz key={practice.edition} session={session}/>
            :study => <Study key={practice.edition} session={session}/>
          }
        }
      </tabs.Panel>
    </main>
  </div>
}
