// The form that adds an office or changes one. Nothing is saved until it's sent.
import text_search
import widgets/combobox
import widgets/dialog
import ../offices
import ../rules/cities { City }
import ../rules/office { Office }
import ../rules/office_draft { Draft }
import ../rules/words
import ../saved
import ./office_fields { ClockFields, HolidayFields, WeekFields }

pub view OfficeSheet(office: Office) {
  var draft = Draft(office)
  var has_tried = false

  live is_new = office.id == offices.unsaved
  live title = if @is_new { "Add an office" } else { "Edit {office.name}" }
  live problem = problem_with(@draft)

  action submit() {
    skip if running

    @has_tried = true
    finished = @draft.finish(saved.board.offices) catch _ { return }
    if not offices.is_form_stale
        or await dialog.confirm(
          "{office.name} has been changed in another tab",
          detail: "Saving this form will replace those changes.",
          accept: "Save anyway",
          decline: "Keep editing",
          is_destructive: true,
        ) {
      offices.save(finished)
    }
  }

  action dismiss() {
    skip if running

    is_untouched = @draft == Draft(office)
    if is_untouched
        or await dialog.confirm(
          "Discard your changes?",
          accept: "Discard",
          decline: "Keep editing",
          is_destructive: true,
        ) {
      offices.close_form()
    }
  }

  <dialog.Sheet side={:right} class="sheet" aria-label={@title} on.close={dismiss()}>
    <form on.submit={submit()}>
      <h2>{@title}</h2>
      if @is_new {
        <CityField draft={edit @draft}/>
      } else {
        <label>"Office name" <input maxlength="40" value={edit @draft.name}/></label>
      }
      <ClockFields draft={edit @draft}/>
      <WeekFields draft={edit @draft}/>
      <HolidayFields holidays={edit @draft.holidays}/>
      if not @is_new { <Removal office={office}/> }
      <footer>
        if @has_tried and @problem is some(text) { <p class="danger" role="alert">{text}</p> }
        <button type="button" on.click={offices.close_form()}>"Cancel"</button>
        <button class="primary">"Save office"</button>
      </footer>
    </form>
  </dialog.Sheet>
}

fn problem_with(draft: Draft) -> Text? {
  _ = draft.finish(saved.board.offices) catch problem { return problem.text }
  none
}

view CityField(edit draft: Draft) {
  live matches = City.all.filter(city => text_search.contains(city.label, @draft.name.trim()))

  <label>
    "Office name"
    <combobox.Combobox
      aria-label="Office name"
      maxlength="40"
      mode={:auto_highlight}
      text={@draft.name}
      options={@matches}
      on.input={@draft.type_name(value)}
      on.pick={@draft.fill_from(value)}
    >
      view row(city) {
        <span>{city.label}</span> " "
        <small class="muted">{words.offset_text(city.standard)}</small>
      }
    </combobox.Combobox>
    <small>
      "Pick a listed city to fill in the rest, or type any name and set its clock below."
    </small>
  </label>
}

view Removal(office: Office) {
  live anchored = saved.board.anchored_in(office.id).map(it => it.name)

  <div class="removal">
    <button
      type="button"
      class="ghost danger"
      disabled={not @anchored.is_empty()}
      on.click={offices.remove(office)}
    >
      "Remove this office"
    </button>
    if not @anchored.is_empty() {
      <small>
        "It's the anchor of {words.and_list(@anchored)}, which would have to be anchored elsewhere or deleted first."
      </small>
    }
  </div>
}
