// A planner for a mail center's sorting tables.
import widgets/tooltips
import ./views/diagram { Diagram }
import ./views/masthead { Masthead }
import ./views/sidebar { Sidebar }
import ./views/summary { Summary }
import ./views/tracker { Tracker }

view Page() {
  <div class="app">
    <Masthead/>
    <main>
      <Summary/>
      <section class="workspace sheet"><Diagram/><Tracker/></section>
      <Sidebar/>
    </main>
    <tooltips.Tooltips/>
  </div>
}
