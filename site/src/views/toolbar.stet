// The buttons that act on the whole board.
import icons { Icon }
import ../offices
import ../saved

pub view Toolbar() {
  <div class="toolbar">
    <button on.click={offices.open_form(offices.blank)}>
      <Icon name={icons.plus}/>"Add office"
    </button>
    <button
      class="icon"
      aria-label="Undo"
      data-tip="Undo"
      disabled={not saved.can_undo}
      on.click={saved.undo()}
    >
      <Icon name={icons.undo_2}/>
    </button>
    <button
      class="icon"
      aria-label="Redo"
      data-tip="Redo"
      disabled={not saved.can_redo}
      on.click={saved.redo()}
    >
      <Icon name={icons.redo_2}/>
    </button>
  </div>
}
