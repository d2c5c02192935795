// A dialog that comes while the player is busy, and so mustn't be closed by a press that was meant
// for the game. It has one button, and only that or Escape closes it.
import widgets/dialog
import ../play

type Stage = on_its_way | just_come | ready

pub view Letter(title: Str, button: Str, children: view(), on.close) {
  var stage = Stage.on_its_way
  var is_pressed_early = false

  live is_ready = @stage == :ready

  task deliver {
    // The last of the sand gets time to blow away.
    await sleep(3s)
    play.show(none)
    @stage = :just_come

    // Whatever is pressed in this time was meant for the game.
    await sleep(2s)
    @stage = :ready
  }

  fn close() {
    if @is_ready { on.close() }
  }

  // A key that went down too soon mustn't close it by repeating, or as it comes up.
  fn ignore_early_key(event: KeyEvent) {
    if (event.repeat or not @is_ready) and event.key is " " | "Enter" | "Escape" {
      event.prevent_default()
    }
  }

  // Nor must a pointer. A key's click has no count.
  fn click(event: PointerEvent) {
    if event.click_count == 0 or not @is_pressed_early { close() }
  }

  if @stage == :on_its_way { return }

  <dialog.AlertDialog
    class="letter"
    aria-label={title}
    on.close={close()}
    on.keydown={ignore_early_key(event)}
    on.pointerdown={@is_pressed_early = not @is_ready}
    on.mousedown={keep_focus(event)}
  >
    <h2>{title}</h2>
    children()
    <footer>
      // A button that was really disabled couldn't hold the focus.
      <button class="primary" aria-disabled={not @is_ready} on.click={click(event)}>
        {button}
      </button>
    </footer>
  </dialog.AlertDialog>
}

// A press outside would take the focus from the button, and with it Enter and Space.
fn keep_focus(event: PointerEvent) {
  if event.target_is_self { event.prevent_default() }
}
