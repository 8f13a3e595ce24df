// What's wrong with the scheme, and where.
import icons { Icon }
import ../rules/notation
import ../rules/problems { Problem }
import ../rules/scheme { Place, TableId }
import ../rules/tally
import ../rules/wording { counted }
import ../state/desk
import ../state/following
import ../state/selection
import ./summary { VerdictIcon }

pub view ProblemList() {
  if desk.problems.is_empty() { <NoProblems/> }
  <ul class="problems" tabindex="-1">
    for problem in desk.problems key problem.fault { <ProblemCard problem={problem}/> }
  </ul>
}

view NoProblems() {
  live overloaded = desk.scheme.tables.keys().filter(id => tally.excess_at(desk.flow, id) > 0)

  if @overloaded.is_empty() {
    <div class="all-clear" data-tone="delivered">
      <Icon name={icons.party_popper}/>
      <h2>"Every code reaches its truck"</h2>
      <p class="muted">"Nothing is misdirected, looping or unassigned, and no bins overlap."</p>
    </div>
  } else {
    <div class="overloads">
      <p class="muted">"The sorting has no mistakes, but there's too much of it."</p>
      for id in @overloaded key id { <Overload id={id}/> }
    </div>
  }
}

view Overload(id: TableId) {
  table = desk.scheme.tables.get(id) else return
  excess = counted(tally.excess_at(desk.flow, id), "parcel")

  <p class="alert warning">"{table.name} is overloaded, by {excess}."</p>
}

pub view ProblemsAt(id: TableId) {
  <ul class="problems" tabindex="-1">
    for problem in desk.problems.filter(it => it.table() == id) key problem.fault {
      <ProblemCard problem={problem}/>
    }
  </ul>
}

view ProblemCard(problem: Problem) {
  live ranges = notation.ranges_text(problem.ranges)
  live table = Place.table(problem.table())

  <li data-tone={problem.verdict()?.name else "overlap"}>
    <h3>
      if problem.verdict() is some(verdict) {
        <VerdictIcon verdict={verdict}/>
        <span>{verdict.label}</span>
      } else {
        <Icon name={icons.triangle_alert}/>
        <span>"Overlap"</span>
      }
      <small>{counted(problem.parcels, "parcel")}</small>
    </h3>
    <p><b class="codes">{@ranges}</b>" {wording.explain(desk.scheme, problem)}"</p>
    <div class="row">
      <button
        class="small"
        aria-label="Follow {@ranges}"
        on.click={following.follow(problem.ranges[0].first)}
      >
        "Follow"
      </button>
      if selection.place != @table {
        <button class="small" on.click={selection.open(@table)}>
          "Edit {desk.scheme.name_of(@table)}"
        </button>
      }
    </div>
  </li>
}
