// The busy ranges that deserve a direct bin.
import widgets/toasts
import ../rules/notation
import ../rules/suggestions { Suggestion }
import ../rules/tally
import ../rules/wording { counted }
import ../state/desk
import ../state/following

pub view SuggestionList() {
  <div class="suggestions" tabindex="-1">
    if not desk.suggestions.is_empty() {
      <p class="muted">
        "Pick one, and the rest are worked out again. None needs an extra bin, or moves a code to another truck."
      </p>
    } else if tally.all_parcels(desk.flow) == 0 {
      <p class="empty">
        "Suggestions go by how busy each range is, so add some expected volumes first."
      </p>
    } else {
      <p class="empty">
        "No direct bin was found that would save work with the bins that you have. None is offered that would overload a table, or move a code that has a problem."
      </p>
    }
    for rank, suggestion in desk.suggestions key suggestion.shortcut.mail.truck {
      <SuggestionCard suggestion={suggestion} is_best={rank == 0}/>
    }
  </div>
}

view SuggestionCard(suggestion: Suggestion, is_best: Bool) {
  live mail = suggestion.shortcut.mail
  live truck = suggestion.before.name_of(:truck(@mail.truck))
  live table = suggestion.before.name_of(:table(suggestion.shortcut.table))

  fn apply() {
    news = "{@truck} mail now goes direct from {@table}."
    if desk.change(it => suggestion.apply_to(edit it)) { toasts.show(news, kind: :success) }
  }

  <article>
    <h3>"{@truck} direct from {@table}"</h3>
    <p>
      <b class="codes">{notation.ranges_text(@mail.ranges)}</b>
      " · {counted(@mail.parcels, "parcel")}"
    </p>
    <p class="saving">"Saves {counted(suggestion.handlings_saved, "handling")} a shift"</p>
    if suggestion.shortcut.displaced is some(displaced) {
      <p class="swap">{wording.displacement(suggestion.before, displaced)}</p>
    }
    <Effects suggestion={suggestion} is_open={is_best}/>
    <div class="row">
      <button
        class="small"
        class.primary={is_best}
        aria-label="Apply to {@truck}"
        on.click={apply()}
      >
        "Apply"
      </button>
      <button
        class="small ghost"
        aria-label="Follow {@truck} mail"
        on.click={following.follow(@mail.ranges[0].first)}
      >
        "Follow its way now"
      </button>
    </div>
  </article>
}

view Effects(suggestion: Suggestion, is_open: Bool) {
  live steps = suggestion.relabelings()

  <dl class="loads">
    for load in suggestion.loads key load.table {
      table = suggestion.before.tables[load.table]
      <div>
        <dt>{table.name}</dt>
        <dd>
          <span class.danger={load.before > table.capacity}>{load.before.with_commas()}</span>
          " → "
          <span class.danger={load.after > table.capacity}>{load.after.with_commas()}</span>
        </dd>
      </div>
    }
  </dl>
  <details open={is_open}>
    <summary>"{counted(@steps.size, "bin")} to relabel"</summary>
    <ul>
      for step in @steps key (step.table, step.bin) {
        <li>{wording.instruction(suggestion.after, step)}</li>
      }
    </ul>
  </details>
}
