// A table of recurring meetings against offices on both sides of the date line.
import widgets/dialog
import widgets/shortcuts { Command }
import widgets/toasts
import widgets/tooltips
import ./files
import ./moving
import ./offices
import ./rules/sample
import ./saved
import ./shown
import ./typing
import ./views/choice_dialog { ChoiceDialog }
import ./views/details { Details }
import ./views/meeting_table { MeetingTable }
import ./views/move_dialog { MoveDialog }
import ./views/office_sheet { OfficeSheet }
import ./views/replace_dialog { ReplaceDialog }
import ./views/toolbar { Toolbar }
import ./views/week_bar { WeekBar }

// What someone has entered is never replaced without their yes.
claim before files.replace_board(_, _) {
  sample.is_empty_or_example returned true or files.ask returned true
}

type Shortcut = undo | redo

view Page() {
  var keys = shortcuts.Listener()
  live commands = [
    Command { id: Shortcut.undo, label: "Undo", keys: "mod+z" },
    Command { id: Shortcut.redo, label: "Redo", keys: "mod+shift+z" },
  ]

  fn press(key: KeyEvent) {
    match @keys.press(key, @commands) else return {
      :undo => saved.undo()
      :redo => saved.redo()
    }
  }

  <div class="page" on.keydown={press(event)}>
    <header class="masthead">
      <hgroup>
        <h1>"Date Line " <span>"Meeting Table"</span></h1>
        <p>
          "Monday morning in Apia is still Sunday next door. Type a time under any city, and the rest of the row follows."
        </p>
      </hgroup>
      <Toolbar/>
    </header>
    <main>
      if saved.is_unreadable {
        <p class="alert warning" role="alert">
          "The table that this browser saved couldn't be read, so here is the example."
        </p>
      }
      if saved.board.offices.is_empty() { <Welcome/> } else { <Workspace/> }
    </main>
    if moving.draft is some(draft) { <MoveDialog draft={draft}/> }
    if typing.question is some(request) {
      <ChoiceDialog request={request} key={request.asked().minutes}/>
    }
    if files.question is some(title) { <ReplaceDialog title={title} key={title}/> }
    if offices.editing is some(office) { <OfficeSheet office={office} key={office.id}/> }
    <dialog.ConfirmDialog/>
    <toasts.ToastList/>
    <tooltips.Tooltips/>
  </div>
}

view Workspace() {
  <div class="panel">
    <WeekBar/>
    <MeetingTable/>
  </div>
  if shown.meeting is some(meeting) { <Details meeting={meeting}/> }
}

view Welcome() {
  <div class="panel blank">
    <h2>"Where are your offices?"</h2>
    <p>"Each one gets a column, with its own clock, working week and holidays."</p>
    <button class="primary" on.click={offices.open_form(offices.blank)}>
      "Add the first office"
    </button>
  </div>
}
