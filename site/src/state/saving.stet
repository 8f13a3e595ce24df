// Keeps the scheme in the browser, where every tab shares it.
import storage
import ../rules/examples
import ../rules/scheme { Scheme }

// `on.outside_change` hears when another tab has saved.
pub helper saved_scheme(on.outside_change) {
  // Earlier versions of the page saved in the :local area. What they left, or else the example,
  // stands in until the next save.
  live earlier = storage.slot("scheme", examples.december())

  // Only the :unsent area outlasts a crash.
  live current =
    storage.slot("scheme", @earlier.value, area: :unsent, on.outside_change: on.outside_change())

  pub live value = @current.value

  pub live is_unreadable =
    @current.is_unreadable or (@current.found is none and @earlier.is_unreadable)

  // Another tab may have saved a moment ago.
  pub fn newest() -> Scheme {
    @current.read_again()
    @value
  }

  pub fn set(changed: Scheme) {
    @current.set(changed)

    // The areas share their room, so the earlier copy goes once it's no longer the only one.
    if not @current.has_failed and @earlier.found is not none {
      _ = Storage.set(:local, "scheme", none)
    }
  }
}
