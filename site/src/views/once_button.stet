// A button that gives its place to another once it's pressed, as in a list that closes up. The
// second half of a double click would land on that one, and so is ignored.
pub view OnceButton(children: view(), on.press, ...button) {
  <button on.click={if event.click_count < 2 { on.press() }} ...>
    children()
  </button>
}
