// The plan that's being previewed. It's worked out only when it's asked for, so editing is no
// slower.
import ../rules/plans { Plan, Refusal }
import ../rules/scheme { Scheme }
import ./desk

pub type Preview = working | ready(Plan) | refused(Scheme, Refusal) | out_of_date

var made: Preview? = none

// Another tab may change the scheme while the preview is open.
pub live preview: Preview? = match @made {
  some(:ready(plan)) if not plans.is_unchanged(plan.before.scheme, desk.scheme) => :out_of_date
  some(:refused(scheme, _)) if not plans.is_unchanged(scheme, desk.scheme) => :out_of_date
  else => @made
}

pub action plan_the_floor() {
  restart if running

  // A large floor holds the page up for a moment, so it first gets a frame to say so.
  @made = :working
  for _ in 0..2 { _ = await Window.next_frame() }
  @made = :ready(Plan(desk.flow) catch refusal {
    @made = :refused(desk.scheme, refusal)
    return
  })
}

// Returns false if the scheme has changed since the plan was made.
pub fn apply(plan: Plan) -> Bool {
  is_applied = desk.apply_plan(plan)
  if is_applied { close() }
  is_applied
}

pub fn close() {
  plan_the_floor.stop()
  @made = none
}
