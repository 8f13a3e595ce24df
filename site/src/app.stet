// A planner for a mail center's sorting tables.
import widgets/dialog
import widgets/toasts
import widgets/tooltips
import ./state/desk
import ./state/keys
import ./views/masthead { Masthead }
import ./views/sidebar { Sidebar }
import ./views/summary { Summary }
import ./views/workspace { Workspace }

view Page() {
  <div class="app" on.keydown={keys.press(event)}>
    <Masthead/>
    if desk.is_unreadable {
      <p class="alert warning" role="alert">
        "The scheme that this browser had saved couldn't be read, so this is the example."
      </p>
    }
    <main>
      <Summary/>
      <Workspace/>
      <Sidebar/>
    </main>
    <dialog.ConfirmDialog/>
    <toasts.ToastList/>
    <tooltips.Tooltips/>
  </div>
}
