// The box in which the player signs a challenge.
import browser
import ../rules/names { Entry }
import ../saved

// The browser's own maxlength would count most emoji as two, so this keeps to the limit itself.
pub view NameBox() {
  // An input method may spell a short name with many letters, and a cut would interrupt it.
  var composing: Text? = none

  fn take_entry(event: Event?) {
    box = event?.target?.as<HTMLInputElement>() else panic("the event is the box's")
    entered = entry_in(box)
    entry = entered.fitted(saved.typed_name, text_added_by(event) else entered.before)
    saved.remember_name(entry.before + entry.after)
    if event?.as<InputEvent>()?.is_composing == true {
      @composing = box.value
    } else {
      @composing = none
      show(box, entry)
    }
  }

  <label>
    "Your name"
    <input
      dir="auto"
      autocomplete="nickname"
      spellcheck="false"
      value={@composing else saved.typed_name}
      on.input={take_entry(browser.event_of(event.handle))}
      on.compositionend={take_entry(browser.event_of(event.handle))}
    />
  </label>
}

// There's none if the browser fills in the whole box.
fn text_added_by(event: Event?) -> Text? {
  event?.as<InputEvent>()?.data else event?.as<CompositionEvent>()?.data
}

fn entry_in(box: HTMLInputElement) -> Entry {
  text = box.value
  caret = String.slice(text, 0, box.selection_end else text.utf16_size()).size
  Entry { before: text[..caret], after: text[caret..] }
}

fn show(box: HTMLInputElement, entry: Entry) {
  if entry == entry_in(box) { return }
  box.value = entry.before + entry.after
  box.set_selection_range(entry.before.utf16_size(), entry.before.utf16_size())
}
