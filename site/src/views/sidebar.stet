// The panel beside the diagram.
import ../state/desk
import ./problem_list { ProblemList }

pub view Sidebar() {
  <aside class="sheet">
    <div class="scroller">
      <h2>"Problems ({desk.problems.size})"</h2>
      <ProblemList/>
    </div>
  </aside>
}
