import icons { Icon }
import site
import widgets/dialog
import widgets/tabs
import widgets/toasts
import ./learn/progress { Progress }
import ./learn/session { Session }
import ./state/library
import ./state/practice
import ./views/quiz { Quiz }
import ./views/quiz_map { QuizMap }
import ./views/shelf { Shelf }
import ./views/study { Study }
import ./views/tracer { Tracer }

const config = site.Config { base: "./" }

// No map, unit or progress is deleted without a yes.
claim before library.delete(_) { dialog.confirm returned true }
claim before library.delete_unit(_, _) { dialog.confirm returned true }
claim before library.forget_progress(_) { dialog.confirm returned true }

// Nothing gets around a session, to record an answer or to save progress of its own.
claim never uses Progress.record except [Session.answer]
claim never uses library.save_progress except [practice.answer, practice.proceed]

// The grey is only drawn. No pick, verdict, score or opening view goes by it.
claim never uses Session.colored except [QuizMap]

table Screen | label: Str {
  drill      | "Drill"
  study      | "Study"
  maps       | "Maps"
  trace      | "Trace"
}

view Page() {
  var screen = Screen.drill

  fn open(id: Str) {
    library.open(id)
    @screen = :drill
  }

  <div class="app">
    <header class="masthead">
      <h1><Icon name={icons.compass}/>"Blank Map"</h1>
      <p class="map-title">{library.open_map?.title else ""}</p>
      <tabs.Tabs
        id="screens"
        aria-label="Screens"
        items={Screen.all}
        selected={@screen}
        on.select={@screen = value}
      >
        view label(tab) { {tab.label} }
      </tabs.Tabs>
    </header>
    <main>
      <tabs.Panel id="screens">
        if practice.current is some(session) {
          match @screen {
            :drill => <Quiz key={practice.edition} session={session}/>
            :study => <Study key={library.open_id} session={session}/>
            :maps => <Shelf on.open={open(value)} on.trace={@screen = :trace}/>
            :trace => <Tracer on.finish={open(library.add(value))}/>
          }
        }
      </tabs.Panel>
    </main>
    <dialog.ConfirmDialog/>
    <toasts.ToastList/>
  </div>
}
