// The scheme that's being worked on, which the browser keeps, and all that follows from it.
import storage
import ../drawing/layout { Layout }
import ../rules/examples
import ../rules/flow { Flow }
import ../rules/problems { find }

live saved = storage.slot("scheme", examples.december())

pub live scheme = @saved.value
pub live flow = Flow(@scheme)
pub live problems = find(@flow)
pub live layout = Layout(@scheme)
