// The panel beside the diagram: advice about the scheme, or the editor.
import widgets/tabs
import ../state/desk
import ../state/selection
import ./editor { Editor }
import ./problem_list { ProblemList }
import ./suggestion_list { SuggestionList }

type Advice = problems | suggestions

pub view Sidebar() {
  var shown = Advice.problems

  <aside class="sheet">
    if selection.place is some(place) {
      <div class="scroller"><Editor key={place} place={place}/></div>
    } else {
      <tabs.Tabs
        id="advice"
        class="advice-tabs"
        aria-label="Advice"
        items={Advice.all}
        selected={@shown}
        on.select={@shown = value}
      >
        view label(advice) {
          match advice {
            :problems => "Problems ({desk.problems.size})"
            :suggestions => "Suggestions ({desk.suggestions.size})"
          }
        }
      </tabs.Tabs>
      <tabs.Panel id="advice" class="scroller">
        match @shown {
          :problems => <ProblemList/>
          :suggestions => <SuggestionList/>
        }
      </tabs.Panel>
    }
  </aside>
}
