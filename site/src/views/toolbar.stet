// The buttons that act on the whole board.
import icons { Icon }
import uploads
import widgets/menus
import ../files
import ../offices
import ../rules/board { Board }
import ../rules/sample
import ../saved

pub view Toolbar() {
  <div class="toolbar">
    <button on.click={offices.open_form(offices.blank)}>
      <Icon name={icons.plus}/>"Add office"
    </button>
    <button
      class="icon"
      aria-label="Undo"
      data-tip="Undo"
      disabled={not saved.can_undo}
      on.click={saved.undo()}
    >
      <Icon name={icons.undo_2}/>
    </button>
    <button
      class="icon"
      aria-label="Redo"
      data-tip="Redo"
      disabled={not saved.can_redo}
      on.click={saved.redo()}
    >
      <Icon name={icons.redo_2}/>
    </button>
    <button
      class="icon"
      aria-label="Save to a file"
      data-tip="Save to a file"
      on.click={files.save_board()}
    >
      <Icon name={icons.download}/>
    </button>
    <uploads.FileButton
      class="icon"
      aria-label="Open a file"
      data-tip="Open a file"
      accept=".json"
      multiple={false}
      on.files={for file in value { files.open_board(file) }}
    >
      <Icon name={icons.folder_open}/>
    </uploads.FileButton>
    <menus.Menu class="icon" aria-label="More">
      view label() { <Icon name={icons.ellipsis}/> }
      <menus.MenuItem
        on.click={files.offer_board(Board(), "Start an empty table?", "The table is empty.")}
      >
        "Start an empty table"
      </menus.MenuItem>
      <menus.MenuItem
        on.click={files.offer_board(sample.board(), "Show the example?", "This is the example.")}
      >
        "Show the example"
      </menus.MenuItem>
    </menus.Menu>
  </div>
}
