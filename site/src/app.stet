// A planner for a mail center's sorting tables.
import widgets/tooltips
import ./views/diagram { Diagram }
import ./views/masthead { Masthead }
import ./views/summary { Summary }

view Page() {
  <div class="app">
    <Masthead/>
    <main>
      <Summary/>
      <section class="workspace sheet"><Diagram/></section>
    </main>
    <tooltips.Tooltips/>
  </div>
}
