import widgets/shortcuts { Command }
import widgets/toasts
import widgets/tooltips
import ./changes
import ./easel { Easel }
import ./hand
import ./keeping
import ./portfolio
import ./sewing_box { FileButtons, SewingBox }
import ./stage
import ./studio

// Nothing is stored but by a keeper, which first looks for another tab's change, or as the
// artwork's file, which has a name of its own.
claim never uses Storage.set except [keeping.write, keeping.write_file]

// No change to the picture can skip getting ready.
claim never uses studio.commit except [changes.make]
claim never uses studio.open except [changes.make]
claim never uses studio.step_back except [changes.make]
claim never uses studio.step_forward except [changes.make]

type Shortcut = undo | redo | let_go | pick_up(hand.Tool)

const commands = general_commands + tool_commands

const tool_commands = hand.Tool.all.map(tool => Command {
  id: Shortcut.pick_up(tool),
  label: tool.label,
  keys: tool.shortcut,
})

const general_commands: List<Command<Shortcut>> = [
  Command { id: :undo, label: "Undo", keys: "mod+z" },
  Command { id: :redo, label: "Redo", keys: "mod+shift+z" },
  Command { id: :let_go, label: "Let go", keys: "escape" },
]

var listener = shortcuts.Listener()

fn press_key(event: KeyEvent) {
  shortcut = @listener.press(event, commands) else return
  match shortcut {
    :undo => changes.make(:undo)
    :redo => changes.make(:redo)
    :let_go => hand.let_go()
    :pick_up(tool) => hand.pick_up(tool)
  }
}

view Page() {
  <main class="desk light" on.keydown={press_key(event)} on.keyup={hand.release_key()}>
    <div class="heading">
      <h1>"Clouds " <small>"with"</small> " " <span>"Stitched Linings"</span></h1>
      <Notices/>
    </div>
    <div class="book">
      <div class="spread">
        <div class="leaf" class.with-artwork={studio.work.artwork is not none}><Easel/></div>
        <Footnote/>
      </div>
    </div>
    <SewingBox/>
    <FileButtons/>
    <toasts.ToastList/>
    <tooltips.Tooltips/>
  </main>
}

// These come before the sheet, so that on a small screen they're seen before anything is drawn.
view Notices() {
  if studio.is_picture_unreadable {
    <p class="notice alert warning" role="alert">
      "The stored picture couldn’t be read. The next change to the sky will replace it."
    </p>
  }
  if studio.is_finishing_unreadable {
    <p class="notice alert warning" role="alert">
      "The stored line couldn’t be read. The next change to it or to the shadows will replace it."
    </p>
  }
  if portfolio.is_unreadable {
    <p class="notice alert warning" role="alert">
      "Your artwork couldn’t be read, so the page is blank. Choose it again, or go back to the hills."
    </p>
  }
  if portfolio.is_unstored {
    <p class="notice alert warning" role="alert">
      "Your artwork couldn’t be stored in this browser, so a reload will lose it. Save as SVG to keep it."
    </p>
  }
}

live hint = if stage.puffs.is_empty() {
  "Not a cloud in the sky. Scribble where you’d like one."
} else if stage.is_sun_lost and stage.has_stitches {
  "The sun is peeping where you can’t see it. Drag it out by its ring."
} else if stage.is_sun_lost {
  "The sun is behind a cloud, so nothing is sewn. Drag it out by its ring."
} else if hand.held is some(held) and held.grip is :thread(_) {
  "Keep pulling, until the last stitch is out."
} else {
  hand.tool.hint
}

view Footnote() {
  live stitches = stage.clouds.sum(cloud => cloud.stitches.size)

  <div class="footnote">
    <p class="hint" role="status">{@hint}</p>
    <ul class="tally">
      <li>{stage.clouds.size.with_noun("cloud", "clouds")}</li>
      <li>{stage.puffs.size.with_noun("puff", "puffs")}</li>
      <li>{@stitches.with_noun("stitch", "stitches")}</li>
    </ul>
  </div>
}
