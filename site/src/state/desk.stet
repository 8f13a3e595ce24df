// The scheme that's being worked on, which the browser keeps, and all that follows from it.
import storage
import ../drawing/layout { Layout }
import ../rules/examples
import ../rules/flow { Flow }
import ../rules/problems { find }
import ../rules/scheme { Scheme }

live saved = storage.slot("scheme", examples.december())

pub live scheme = @saved.value
pub live flow = Flow(@scheme)
pub live problems = find(@flow)
pub live layout = Layout(@scheme)

pub fn change<R: Owned>(make_change: fn(edit Scheme) -> R) -> R {
  // Another tab may have saved a moment ago.
  @saved.read_again()
  var changed = copy @scheme
  answer = make_change(edit changed)
  if changed != @scheme { @saved.set(changed) }
  answer
}
