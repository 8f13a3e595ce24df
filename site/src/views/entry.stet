// A text field for a value that has to be read, such as a label or a number of parcels.
import page
import widgets/floating
import widgets/toasts
import ../rules/notation { Misread }
import ../state/row_order

// It hands its value over at Enter, or when the focus leaves. Text that can't be read stays in the
// field with some advice above it, and Escape puts back what was there.
pub view Entry<T: Owned + Copy>(
  text: Str,
  read: fn(Str) -> T fails Misread,
  on.enter: T,
  ...input,
) {
  var draft: Text? = none
  var advice: Text? = none
  var id = page.uuid()

  fn discard() { (@draft, @advice) = (none, none) }

  fn commit(typed: Str) {
    entered = read(typed) catch misread {
      @advice = misread.advice()
      return
    }

    discard()
    row_order.hold()
    on.enter(entered)
  }

  task follow_outside_changes {
    restart on text

    discard()
  }

  // The press that brings up the advice may also take the field away, as one on Done does.
  task warn_if_unsaved {
    _exit = on_exit(() => if @draft is some(draft) and @advice is some(advice) {
      toasts.show("“{draft}” wasn't saved. {advice}", kind: :warning, duration: 15s)
    })

    await sleep(forever)
  }

  <span class="entry">
    <input
      autocomplete="off"
      aria-invalid={@advice is not none}
      value={@draft else text}
      on.input={(@draft, @advice) = (value, none)}
      on.change={commit(value)}
      on.keydown.escape={
        if @draft is not none { event.stop_propagation() }
        discard()
      }
      ...
    />
    // The advice can appear just as a button is pressed. It floats, so that the button doesn't
    // move.
    if @advice is some(advice) {
      <floating.Panel
        id="advice-{@id}"
        anchor={floating.element_before("advice-{@id}")}
        placement={floating.Placement { side: :top }}
        popup_class="advice"
      >
        <span role="alert">{advice}</span>
      </floating.Panel>
    }
  </span>
}
