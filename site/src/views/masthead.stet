// The bar along the top of the page.
import icons { Icon }
import ../state/desk
import ./scheme_menu { SchemeMenu }

pub view Masthead() {
  <header class="masthead">
    <h1><Icon name={icons.mailbox}/>"Holiday Mail Sort Scheme"</h1>
    <div class="tools">
      <button
        class="ghost icon"
        aria-label="Undo"
        data-tip="Undo"
        disabled={not desk.can_undo}
        on.click={desk.undo_change()}
      >
        <Icon name={icons.undo_2}/>
      </button>
      <button
        class="ghost icon"
        aria-label="Redo"
        data-tip="Redo"
        disabled={not desk.can_redo}
        on.click={desk.redo_change()}
      >
        <Icon name={icons.redo_2}/>
      </button>
      <SchemeMenu/>
    </div>
  </header>
}
