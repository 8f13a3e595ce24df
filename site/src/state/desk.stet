// The scheme that's being worked on, which the browser keeps, and all that follows from it.
import storage
import ../rules/examples
import ../rules/flow { Flow }

live saved = storage.slot("scheme", examples.december())

pub live scheme = @saved.value
pub live flow = Flow(@scheme)
