import icons { Icon }
import ../session

pub view UndoButton() {
  <button disabled={not session.can_undo} on.click={session.undo_change()}>
    <Icon name={icons.undo_2}/>"Undo"
  </button>
}
