// A table of recurring meetings against offices on both sides of the date line.
import widgets/toasts
import widgets/tooltips
import ./edits
import ./views/choice_dialog { ChoiceDialog }
import ./views/meeting_table { MeetingTable }
import ./views/week_bar { WeekBar }

view Page() {
  <div class="page">
    <header class="masthead">
      <hgroup>
        <h1>"Date Line " <span>"Meeting Table"</span></h1>
        <p>
          "Monday morning in Apia is still Sunday next door. Type a time under any city, and the rest of the row follows."
        </p>
      </hgroup>
    </header>
    <main>
      <div class="panel">
        <WeekBar/>
        <MeetingTable/>
      </div>
    </main>
    if edits.question is some(request) { <ChoiceDialog request={request}/> }
    <toasts.ToastList/>
    <tooltips.Tooltips/>
  </div>
}
