// Says who gets Space. After a click or a tap it's the game's, and plays or stops, though the
// control that was clicked keeps the focus for Enter and Tab to go on from. A control gets Space
// only if Tab has reached it since.
import browser

pub type Owner = game | control

var owner = Owner.control

// The page's own handlers don't hear a click in a dialog, such as the one that closes it.
task notice_clicks { document.on_pointerdown(_ => @owner = :game, capture: true) }

// This has to hear every key, and says whose it is. All but Space are the game's.
pub fn press(event: KeyEvent) -> Owner {
  // With one of these held, Tab goes to another window or browser tab.
  if event.key == "Tab" and not (event.alt or event.ctrl or event.meta) { @owner = :control }
  hand_to_owner(event)
}

// A browser may press a control either as Space goes down or as it comes up.
pub fn release(event: KeyEvent) { _ = hand_to_owner(event) }

fn hand_to_owner(event: KeyEvent) -> Owner {
  // A dialog keeps its own keys.
  is_space_on_control =
    event.key == " " and not Window.find(":is(button, input):focus:not(dialog *)", "").is_empty()
  if not is_space_on_control { return :game }
  if @owner == :game { event.prevent_default() }
  @owner
}
