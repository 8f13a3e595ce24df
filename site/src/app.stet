// A planner for a mail center's sorting tables.
import widgets/toasts
import widgets/tooltips
import ./state/keys
import ./views/masthead { Masthead }
import ./views/sidebar { Sidebar }
import ./views/summary { Summary }
import ./views/workspace { Workspace }

view Page() {
  <div class="app" on.keydown={keys.press(event)}>
    <Masthead/>
    <main>
      <Summary/>
      <Workspace/>
      <Sidebar/>
    </main>
    <toasts.ToastList/>
    <tooltips.Tooltips/>
  </div>
}
