// A planner for a mail center's sorting tables.
import widgets/tooltips
import ./views/masthead { Masthead }
import ./views/summary { Summary }

view Page() {
  <div class="app">
    <Masthead/>
    <main>
      <Summary/>
    </main>
    <tooltips.Tooltips/>
  </div>
}
