// Adding, changing and removing offices.
import widgets/toasts
import ./rules/clock { Clock }
import ./rules/office { Office, OfficeId }
import ./saved

// The id of an office that isn't on the board yet.
pub const unsaved = OfficeId(0)

pub const blank = Office { id: unsaved, name: "", clock: Clock { standard: 0 } }

// The office whose form is open, as it was when the form opened.
pub var editing: Office? = none

// Only another tab can change the board while a form is open.
pub live is_form_stale =
  @editing is some(opened) and saved.board.office(opened.id) is some(current) and current != opened

pub fn open_form(office: Office) { @editing = office }

pub fn close_form() { @editing = none }

pub fn save(office: Office) {
  // One that another tab has removed meanwhile is added again, so that the form's work isn't lost.
  saved.change(it => if it.office(office.id) is none {
    it.add_office(office)
  } else {
    it.update_office(office)
  })

  close_form()
}

pub fn remove(office: Office) {
  saved.change(it => it.remove_office(office.id))
  toasts.show("Removed {office.name}. Undo brings it back.")
  close_form()
}
