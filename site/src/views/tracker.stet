// A field for a code to follow, and the story of what happens to it.
import icons { Icon }
import ../rules/codes { Code, Range }
import ../rules/notation
import ../rules/route { Route }
import ../rules/verdicts { verdict_of }
import ../rules/wording
import ../state/desk
import ../state/following
import ./summary { VerdictIcon }

pub view Tracker() {
  <div class="tracker">
    <label>
      <span>"Follow a code"</span>
      <input
        class="codes"
        inputmode="numeric"
        autocomplete="off"
        placeholder="10001"
        value={following.typed}
        on.input={following.set_typed(value)}
      />
    </label>
    <p role="status">
      if following.code is some(code) and following.route is some(route) {
        <Story code={code} route={route}/>
      } else if following.typed.is_blank() {
        <span class="muted">
          "Click a table or a truck to edit it. Drag from a bin's ring to wire it."
        </span>
      } else {
        <span class="muted">"A code has five digits."</span>
      }
    </p>
    if not following.typed.is_empty() {
      <button class="ghost icon" aria-label="Stop following" on.click={following.stop()}>
        <Icon name={icons.x}/>
      </button>
    }
  </div>
}

view Story(code: Code, route: Route) {
  verdict = verdict_of(route.outcome)
  ending = wording.ending(desk.scheme, route, [Range { first: code, last: code }])

  <strong data-tone={verdict.name}>
    <VerdictIcon verdict={verdict}/>
    " {notation.code_text(code)}: {wording.path(desk.scheme, route)}"
  </strong>
  <span>"{ending} {wording.times_handled(route)}"</span>
}
