// The box in which the player signs a challenge.
import browser
import ../rules/names { BoxText }
import ../saved

// The browser's own maxlength would count most emoji as two, so this keeps to the limit itself.
pub view NameBox() {
  // An input method may spell a short name with many letters, and a cut would interrupt it.
  var composing: Text? = none

  fn take_input(event: Event?) {
    box = event?.target?.as<HTMLInputElement>() else panic("the event is the box's")
    entered = text_in(box)
    kept = entered.fitted(saved.typed_name, text_added_by(event) else entered.before)
    saved.remember_name(kept.before + kept.after)
    if event?.as<InputEvent>()?.is_composing == true {
      @composing = box.value
    } else {
      @composing = none
      show(box, kept)
    }
  }

  <label>
    "Your name"
    <input
      dir="auto"
      autocomplete="nickname"
      spellcheck="false"
      value={@composing else saved.typed_name}
      on.input={take_input(browser.event_of(event.handle))}
      on.compositionend={take_input(browser.event_of(event.handle))}
    />
  </label>
}

// There's none if the browser fills in the whole box.
fn text_added_by(event: Event?) -> Text? {
  event?.as<InputEvent>()?.data else event?.as<CompositionEvent>()?.data
}

fn text_in(box: HTMLInputElement) -> BoxText {
  text = box.value
  caret = String.slice(text, 0, box.selection_end else text.utf16_size()).size
  BoxText { before: text[..caret], after: text[caret..] }
}

fn show(box: HTMLInputElement, kept: BoxText) {
  if kept == text_in(box) { return }
  box.value = kept.before + kept.after
  box.set_selection_range(kept.before.utf16_size(), kept.before.utf16_size())
}
