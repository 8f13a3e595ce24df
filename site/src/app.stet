// A planner for a mail center's sorting tables.
import widgets/dialog
import widgets/toasts
import widgets/tooltips
import ./state/desk
import ./state/keys
import ./state/row_order
import ./views/masthead { Masthead }
import ./views/plan_preview { PlanPreview }
import ./views/sidebar { Sidebar }
import ./views/summary { Summary }
import ./views/workspace { Workspace }

view Page() {
  <div
    class="app"
    role="presentation"
    on.keydown={keys.press(event)}
    on.keyup={row_order.after_key(event)}
    on.click={row_order.after_click()}
  >
    <Masthead/>
    if desk.is_unreadable {
      <p class="alert warning" role="alert">
        "The scheme that this browser had saved couldn't be read, so this is the example."
      </p>
    }
    <main>
      <Summary/>
      <Workspace/>
      <Sidebar/>
    </main>
    <PlanPreview/>
    <dialog.ConfirmDialog/>
    <toasts.ToastList/>
    <tooltips.Tooltips/>
  </div>
}
