// The controls beside the sheet, and under it.
import icons { Icon }
import uploads
import ./changes
import ./exporting
import ./hand { Tool }
import ./importing
import ./keepsake
import ./lettering
import ./portfolio
import ./scribble { Puffiness }
import ./studio

pub view SewingBox() {
  <div class="sewing-box">
    <Tools/>
    <PuffChoices/>
    <SecondThoughts/>
    <FinishingFields/>
  </div>
}

view Tools() {
  <fieldset>
    <legend>"In your hand"</legend>
    for tool in Tool.all {
      <button
        class="tile"
        aria-pressed={hand.tool == tool}
        data-tip={tool.label}
        data-tip-keys={tool.shortcut.upper_ascii()}
        on.click={hand.pick_up(tool)}
      >
        match tool {
          :scribble => <Icon name={icons.pencil}/>
          :move => <Icon name={icons.hand}/>
          :rub_out => <Icon name={icons.eraser}/>
        }
        {tool.label}
      </button>
    }
  </fieldset>
}

view PuffChoices() {
  <fieldset>
    <legend>"Puffs"</legend>
    for choice in Puffiness.all {
      <button
        class="tile"
        aria-pressed={hand.puffiness == choice}
        on.click={
          hand.choose_puffiness(choice)
          hand.pick_up(:scribble)
        }
      >
        <svg viewBox="-280 -280 560 560" aria-hidden="true"><circle r={choice.radius}/></svg>
        {choice.label}
      </button>
    }
    <button class="tile strip" on.click={changes.make(:random_scribble)}>
      <Icon name={icons.cloud}/>"Scribble one for me"
    </button>
  </fieldset>
}

view SecondThoughts() {
  <fieldset>
    <legend>"Second thoughts"</legend>
    <button class="tile" disabled={not studio.history.can_undo()} on.click={changes.make(:undo)}>
      <Icon name={icons.undo_2}/>"Undo"
    </button>
    <button class="tile" disabled={not studio.history.can_redo()} on.click={changes.make(:redo)}>
      <Icon name={icons.redo_2}/>"Redo"
    </button>
    <button
      class="tile"
      disabled={studio.work.puffs.is_empty()}
      on.click={
        changes.make(:clear_sky)
        hand.pick_up(:scribble)
      }
    >
      <Icon name={icons.wind}/>"Clear sky"
    </button>
  </fieldset>
}

view FinishingFields() {
  <div class="finishing">
    <label class="story">
      "A line of the story"
      <textarea
        rows="2"
        dir={lettering.direction_of(studio.caption).name}
        maxlength={keepsake.max_caption}
        value={studio.caption}
        on.input={studio.write_caption(value)}
      ></textarea>
    </label>
    <label>
      <input
        type="checkbox"
        role="switch"
        checked={studio.has_shadows}
        on.change={studio.show_shadows(checked)}
      />
      "Show the shadows"
    </label>
  </div>
}

// These go under the sheet, where there's room for their labels.
pub view FileButtons() {
  <div class="files">
    <div>
      <uploads.FileButton
        accept="image/png,image/jpeg"
        multiple={false}
        on.files={for file in value { importing.bring_in(file, :artwork) }}
      >
        <Icon name={icons.image}/>"Use my artwork"
      </uploads.FileButton>
      <button
        disabled={studio.work.artwork is none or portfolio.is_loading}
        on.click={changes.make(:remove_artwork)}
      >
        <Icon name={icons.trees}/>"Back to the hills"
      </button>
    </div>
    <div>
      <button on.click={exporting.save_png()}>
        <Icon name={icons.cloud_download}/>"Save clouds as PNG"
      </button>
      <button class="primary" on.click={exporting.save_svg()}>
        <Icon name={icons.download}/>"Save as SVG"
      </button>
      <uploads.FileButton
        accept=".svg,image/svg+xml"
        multiple={false}
        on.files={for file in value { importing.bring_in(file, :saved_svg) }}
      >
        <Icon name={icons.folder_open}/>"Open a saved SVG"
      </uploads.FileButton>
    </div>
  </div>
}
