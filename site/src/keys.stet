// What Enter, Escape, Undo and Redo do. A field that has the focus hears a key first, and then the
// page does. Escape and Undo take back the nearest thing, which is a drag if there is one, or else
// the field's text. With neither, Undo reaches the design. Redo cancels a drag and goes on to the
// design, but does nothing while there's typing.
import browser
import widgets/shortcuts
import ./quantity { Quantity }
import ./typing
import ./workbench

type Shortcut = undo | redo

const commands = [
  shortcuts.Command { id: Shortcut.undo, label: "Undo", keys: "mod+z" },
  shortcuts.Command { id: Shortcut.redo, label: "Redo", keys: "mod+shift+z" },
]

var listener = shortcuts.Listener()

// The listener would leave these keys to a text field, whose own Undo knows nothing of the design.
fn shortcut_for(event: KeyEvent) -> Shortcut? {
  @listener.press(KeyEvent { ..event, in_text_field: false }, commands)
}

pub fn press_in_field(quantity: Quantity, event: KeyEvent) {
  if event.key == "Enter" { typing.end_entry() }

  // A finger's drag leaves the focus in the field, but it's the drag that's taken back.
  if workbench.is_dragging { return }
  if event.key == "Escape" {
    typing.drop_typing(quantity)
    typing.drop_refusal(quantity)
  }

  is_typing = typing.typed_in(quantity) is not none
  match shortcut_for(event) {
    some(:undo) if is_typing or typing.refusals.has(quantity) => undo_text(quantity)
    some(:redo) if is_typing => {}
    else => return
  }

  // The field's text has stopped the key short of the design.
  event.stop_propagation()
}

pub fn press_on_page(event: KeyEvent) {
  if event.key == "Escape" { workbench.cancel_drag() }
  shortcut = shortcut_for(event) else return
  match shortcut {
    :undo => workbench.step_back()
    :redo => workbench.step_forward()
  }
}

// A browser's menu has its own Undo and Redo, and the old text that they bring back isn't typing.
pub fn edit_field(quantity: Quantity, text: Str, event: EventHandle) {
  if browser.event_of(event)?.as<InputEvent>()?.input_type is some("historyUndo" | "historyRedo") {
    undo_text(quantity)
  } else {
    typing.record_typing(quantity, text)
  }
}

// Typing lies over a refused entry, so it goes first.
fn undo_text(quantity: Quantity) {
  if typing.typed_in(quantity) is not none {
    typing.drop_typing(quantity)
  } else {
    typing.drop_refusal(quantity)
  }
}
