// The controls beside the sheet.
import ./scribble { Puffiness }
import ./studio

pub view SewingBox() {
  <div class="sewing-box">
    <PuffChoices/>
  </div>
}

view PuffChoices() {
  <fieldset>
    <legend>"Puffs"</legend>
    for choice in Puffiness.all {
      <button
        class="tile"
        aria-pressed={studio.puffiness == choice}
        on.click={studio.choose_puffiness(choice)}
      >
        <svg viewBox="-280 -280 560 560" aria-hidden="true"><circle r={choice.radius}/></svg>
        {choice.label}
      </button>
    }
  </fieldset>
}
