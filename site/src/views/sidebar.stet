// The panel beside the diagram.
import ../state/desk
import ../state/selection
import ./editor { Editor }
import ./problem_list { ProblemList }

pub view Sidebar() {
  <aside class="sheet">
    <div class="scroller">
      if selection.place is some(place) {
        <Editor key={place} place={place}/>
      } else {
        <h2>"Problems ({desk.problems.size})"</h2>
        <ProblemList/>
      }
    </div>
  </aside>
}
