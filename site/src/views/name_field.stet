// The field for a table's or a truck's name.
import widgets/toasts
import ../rules/notation { Misread }
import ../rules/scheme { Place }
import ../rules/wording
import ../state/desk
import ./entry { Entry }

pub view NameField(place: Place, name: Str) {
  fn rename(typed: Str) {
    // Another tab may have taken the name a moment ago.
    if not desk.change(it => it.rename(place, typed)) {
      toasts.show(Misread.taken(typed, wording.kind_of(place)).advice(), kind: :warning)
    }
  }

  <label>
    "Name"
    <Entry
      text={name}
      read={notation.read_name(_, wording.kind_of(place), desk.scheme.rival_names(place))}
      on.enter={rename(value)}
    />
  </label>
}
