// The controls beside the sheet.
import icons { Icon }
import ./scribble { Puffiness }
import ./studio

pub view SewingBox() {
  <div class="sewing-box">
    <PuffChoices/>
    <SecondThoughts/>
  </div>
}

view PuffChoices() {
  <fieldset>
    <legend>"Puffs"</legend>
    for choice in Puffiness.all {
      <button
        class="tile"
        aria-pressed={studio.puffiness == choice}
        on.click={studio.choose_puffiness(choice)}
      >
        <svg viewBox="-280 -280 560 560" aria-hidden="true"><circle r={choice.radius}/></svg>
        {choice.label}
      </button>
    }
  </fieldset>
}

view SecondThoughts() {
  <fieldset>
    <legend>"Second thoughts"</legend>
    <button class="tile" disabled={not studio.history.can_undo()} on.click={studio.step_back()}>
      <Icon name={icons.undo_2}/>"Undo"
    </button>
    <button class="tile" disabled={not studio.history.can_redo()} on.click={studio.step_forward()}>
      <Icon name={icons.redo_2}/>"Redo"
    </button>
    <button class="tile" disabled={studio.work.puffs.is_empty()} on.click={studio.clear_sky()}>
      <Icon name={icons.wind}/>"Clear sky"
    </button>
  </fieldset>
}
