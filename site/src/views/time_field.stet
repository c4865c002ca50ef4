// A field for a day and a time. It goes back to `text` after an entry, or at Escape.
import browser

pub view TimeField(text: Text, on.enter: Text, ...input) {
  <input
    autocomplete="off"
    spellcheck="false"
    enterkeyhint="done"
    value={text}
    on.change={on.enter(value)}
    on.focus={field_of(event.handle)?.select()}
    on.keyup.enter={field_of(event.handle)?.select()}
    on.keydown.escape={if field_of(event.handle) is some(field) { field.value = text }}
    ...
  />
}

fn field_of(handle: EventHandle) -> HTMLInputElement? {
  (try (try browser.event_of(handle)).target).as<HTMLInputElement>()
}
