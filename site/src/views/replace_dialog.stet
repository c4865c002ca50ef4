// Asks before another table takes the place of what has been entered.
import widgets/dialog
import ../files
import ../saved

pub view ReplaceDialog(title: Str) {
  var asked_of = copy saved.board

  live offices = saved.board.offices.size.with_noun("office", "offices")
  live meetings = saved.board.meetings.size.with_noun("meeting", "meetings")

  <dialog.AlertDialog
    aria-label={title}
    aria-describedby="replaced"
    class="replace"
    on.close={files.answer(false)}
  >
    <h2>{title}</h2>
    <p id="replaced">
      "This will replace your {@offices} and {@meetings}. Undo can bring them back, but not after a reload."
    </p>
    // A file that was saved from here may no longer have everything.
    if saved.board != @asked_of {
      <p class="alert warning" role="alert">"The table has just been changed in another tab."</p>
    }
    <footer>
      <button autofocus on.click={files.answer(false)}>"Cancel"</button>
      <button on.click={files.save_board()}>"Save them to a file"</button>
      <button class="danger" on.click={files.answer(true)}>"Replace the table"</button>
    </footer>
  </dialog.AlertDialog>
}
