// The page: the map, and the few things that lie over it.
import widgets/dialog { ConfirmDialog }
import widgets/shortcuts
import widgets/toasts { ToastList }
import widgets/tooltips { Tooltips }
import ./page/descent_sheet { DescentSheet }
import ./page/display
import ./page/map { MapView }
import ./page/session
import ./page/timeline { Timeline }
import ./page/toolbox { Toolbox }

// There's no redo, so keys that are held down only take back one act.
fn press_key(event: KeyEvent) {
  if shortcuts.keys_of(event) != "mod+z" { return }
  event.prevent_default()
  if not event.repeat { session.undo() }
}

view Page() {
  <main class="light" on.keydown={press_key(event)} on.keydown.escape={session.let_go()}>
    <MapView/>
    <header class="cartouche sheet">
      <h1>"Fields From the Forest"</h1>
      <p class="year"><small>"AD "</small>{session.report.year}</p>
      <p class="summary">{session.report.summary()}</p>
    </header>
    <Toolbox/>
    <Timeline/>
    if session.report.descent is some(descent) { <DescentSheet descent={descent}/> }
    if display.has_no_gpu {
      <p class="no-gpu sheet" role="alert">"This page needs WebGPU."</p>
    }
    <Tooltips/>
    <ToastList/>
    <ConfirmDialog/>
  </main>
}
