// Text fields for values that have to be read, such as a label or a number of parcels.
import page
import widgets/floating
import widgets/toasts
import ../rules/notation { Misread }
import ../state/row_order

// It hands its value over at Enter, or when the focus leaves.
pub view Entry<T: Owned + Copy>(
  text: Str,
  read: fn(Str) -> T fails Misread,
  tip: Str? = none,
  on.enter: T,
  ...input,
) {
  var unsaved: Text? = none

  fn save(entered: T) {
    @unsaved = none
    row_order.before_save()
    on.enter(entered)
  }

  // An open tooltip would take the Escape that's meant for the unsaved text.
  <TextField
    unsaved={edit @unsaved}
    text={text}
    read={read}
    data-tip={if @unsaved is none { tip } else { none }}
    on.readable={save(value)}
    ...
  />
}

// It shows `text` until something is typed, which is `unsaved` until its owner saves it and makes
// that none. Text that can't be read stays in the field with some advice above it. Escape puts back
// what was there, and text that's lost in any other way is warned of.
pub view TextField<T: Owned + Copy>(
  edit unsaved: Text?,
  text: Str = "",
  read: fn(Str) -> T fails Misread,
  on.readable: T,
  ...input,
) {
  var advice: Text? = none
  var id = page.uuid()

  fn discard() { (@unsaved, @advice) = (none, none) }

  fn finish() {
    typed = copy @unsaved else return
    if typed == text { return discard() }
    entered = read(typed) catch misread {
      @advice = misread.advice()
      return
    }

    @advice = none
    on.readable(entered)
  }

  fn warn_if_unsaved() {
    typed = @unsaved else return
    if typed == text { return }
    var warning = "“{typed}” wasn't saved."
    _ = read(typed) catch misread { warning.add(" {misread.advice()}") }
    toasts.show(warning, kind: :warning, duration: 15s)
  }

  task follow_outside_changes {
    restart on text

    warn_if_unsaved()
    discard()
  }

  task warn_on_leaving {
    _exit = on_exit(() => warn_if_unsaved())
    await sleep(forever)
  }

  // A browser reports no change if the text is what it last reported, so Enter and leaving are
  // heard for themselves.
  <span class="entry">
    <input
      autocomplete="off"
      aria-invalid={@advice is not none}
      value={@unsaved else text}
      on.input={(@unsaved, @advice) = (value, none)}
      on.change={finish()}
      on.blur={finish()}
      on.keydown={
        if event.key == "Enter" { finish() }
        if event.key == "Escape" and @unsaved is not none {
          event.stop_propagation()
          discard()
        }
      }
      ...
    />
    // The advice can appear just as a button is pressed. It floats, so that the button doesn't
    // move.
    if @advice is some(advice) {
      <floating.Panel
        id="advice-{@id}"
        anchor={floating.element_before("advice-{@id}")}
        placement={floating.Placement { side: :top }}
        popup_class="advice"
      >
        <span role="alert">{advice}</span>
      </floating.Panel>
    }
  </span>
}
