// The totals, and a ribbon that shows what becomes of every code.
import icons { Icon }
import ../rules/codes { code_count }
import ../rules/flow { Stream }
import ../rules/notation
import ../rules/overview
import ../rules/tally
import ../rules/verdicts { Verdict, verdict_of }
import ../rules/wording { counted }
import ../state/desk
import ../state/following

pub view Summary() {
  live runs = overview.runs_to_draw(overview.runs(desk.flow))

  <section class="summary sheet" aria-label="Summary">
    <Totals/>
    <div class="ribbon">
      <VolumeBars/>
      <div class="runs">
        for run in @runs key run.range.first { <Run run={run}/> }
        if following.code is some(code) {
          <i class="pin" style.left="{percent_of_codes(code)}%"></i>
        }
      </div>
      <div class="axis codes" aria-hidden="true">
        for digit in 0..10 { <span>"{digit}00"</span> }
      </div>
    </div>
  </section>
}

view Totals() {
  live amounts = tally.by_verdict(desk.flow)
  live parcels = tally.all_parcels(desk.flow)
  live handlings = tally.handlings(desk.flow)

  <dl class="totals">
    for verdict in Verdict.all {
      amount = @amounts[Int(verdict)]
      <div data-tone={verdict.name} class.none={amount.codes == 0}>
        <dt><VerdictIcon verdict={verdict}/>{verdict.label}</dt>
        <dd class="figure">{counted(amount.codes, "code")}</dd>
        <dd>{counted(amount.parcels, "parcel")}</dd>
      </div>
    }
    <div class="work">
      <dt><Icon name={icons.hand}/>"Handled"</dt>
      <dd class="figure">
        if @parcels == 0 {
          "No parcels"
        } else {
          "{(F64(@handlings) / F64(@parcels)).to_fixed(2)}× each"
        }
      </dd>
      <dd>{counted(@handlings, "handling")}</dd>
    </div>
  </dl>
}

pub view VerdictIcon(verdict: Verdict) {
  match verdict {
    :delivered => <Icon name={icons.circle_check}/>
    :misdirected => <Icon name={icons.signpost}/>
    :looping => <Icon name={icons.repeat}/>
    :unassigned => <Icon name={icons.package_x}/>
  }
}

// The square root keeps quiet ranges in sight beside one very busy city.
view VolumeBars() {
  live bars = overview.volume_bars(desk.flow)
  live tallest = max(@bars.max() else 0, 1)

  <svg
    viewBox="0 0 {overview.bar_count} 100"
    preserveAspectRatio="none"
    role="img"
    aria-label="Expected parcels by code"
    data-tip="Expected parcels by code, on a square-root scale"
  >
    for i, parcels in @bars key i {
      height = 100.0 * (F64(parcels) / F64(@tallest)).sqrt()
      <rect x={i} y={100.0 - height} width="0.8" height={height}/>
    }
  </svg>
}

view Run(run: Stream) {
  live verdict = verdict_of(run.route.outcome)

  // The ribbon is no stop for the Tab key, since the field for a code does the same job.
  <button
    class="run plain"
    tabindex="-1"
    on.click={following.follow(run.range.first)}
    data-tone={@verdict.name}
    data-tip="{notation.range_text(run.range)}: {wording.ending(desk.scheme, run.route, [run.range])}"
    style.left="{percent_of_codes(run.range.first)}%"
    style.width="{percent_of_codes(run.range.code_count())}%"
  >
    <span>
      if run.route.outcome is :delivered(id) {
        {desk.scheme.name_of(:truck(id))}
      } else {
        {@verdict.label}
      }
    </span>
    if @verdict == :delivered { <i class="divider"></i> }
  </button>
}

fn percent_of_codes(count: Int) -> F64 { 100.0 * F64(count) / F64(code_count) }
