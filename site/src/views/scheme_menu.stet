// Saving a scheme as a file, opening one, and starting over.
import browser
import icons { Icon }
import json
import uploads
import widgets/dialog
import widgets/menus
import widgets/toasts
import ../rules/examples
import ../rules/scheme { Scheme }
import ../state/desk
import ../state/following
import ../state/navigation
import ../state/selection

pub view SchemeMenu() {
  <uploads.FileButton
    class="ghost"
    accept=".json,application/json"
    multiple={false}
    on.files={for file in value { open_file(file) }}
  >
    <Icon name={icons.folder_open}/>"Open"
  </uploads.FileButton>
  <button
    class="ghost"
    on.click={Files.download(File([json.encode(desk.scheme)], "sort-scheme.json"))}
  >
    <Icon name={icons.download}/>"Download"
  </button>
  <menus.Menu class="ghost">
    view label() { <Icon name={icons.file_plus}/>"New" }
    <menus.MenuItem on.click={replace_with(Scheme())}>"An empty floor"</menus.MenuItem>
    <menus.MenuItem on.click={replace_with(examples.december())}>
      "The December example"
    </menus.MenuItem>
  </menus.Menu>
}

action open_file(file: File) {
  queue if running

  text = (await Files.read_text(file)) else ""
  match json.try_decode<Scheme>(text) {
    some(opened) => replace_with(opened)
    none => toasts.show("That file isn't a sort scheme, so nothing was changed.", kind: :error)
  }
}

action replace_with(replacement: Scheme) {
  skip if running

  has_work = not [Scheme(), examples.december(), replacement].has(desk.scheme)
  if has_work {
    detail = "Undo brings it back until you close the page. To keep it for good, download it first."
    if not await dialog.confirm("Replace your scheme?", detail: detail, accept: "Replace") {
      return
    }
  }

  desk.replace_scheme(replacement)
  selection.close()
  following.stop()
  navigation.show(:floor)
}
