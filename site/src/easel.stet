// The sheet as something to work on: the drawing, with the pencil line and the handles over it.
import ./changes
import ./clouds
import ./drawing { Drawing }
import ./hand
import ./light
import ./lining { Stitch }
import ./outline
import ./paths
import ./playback
import ./portfolio
import ./puff { Puff }
import ./sheet
import ./stage
import ./studio
import ./touch
import ./vector { Vector }

const key_step = 100.0

pub view Easel() {
  // The keys work on these, and not on the passing shapes that show during a motion.
  live saved_clouds = clouds.gather(studio.work.puffs)
  live has_artwork = studio.work.artwork is not none

  if @has_artwork { <Underlay/> }
  <svg
    id="sheet"
    viewBox="0 0 {sheet.width} {sheet.height}"
    role="group"
    aria-label="The sky"
    class="with-{hand.tool.name}"
    class.carrying={hand.held is some(held) and held.grip is :sun | :cloud(_) | :thread(_)}
    class.zoomed={touch.is_zoomed}
    on.pointerdown={hand.press(event)}
    on.pointermove={hand.drag(event)}
    on.pointerup={hand.release(event)}
    on.pointercancel={hand.cancel(event)}
  >
    <Drawing
      clouds={stage.clouds}
      light={stage.light}
      caption={studio.caption}
      has_shadows={studio.has_shadows}
      page={studio.page}
      scenery={studio.work.scenery()}
    />
    // After a finger's press on open sky, Tab goes on from here. So every handle has to come later.
    <touch.TabStart/>
    if @has_artwork { <Veil/> }
    if hand.held is some(held) and held.grip == :pencil {
      line = paths.of_line(held.trail)
      if @has_artwork { <path class="pencil-edge" d={line}/> }
      <path class="pencil" d={line}/>
    }
    if playback.playing is some(playing) and not playing.line.is_empty() {
      <path class="pencil fading" key={playing.line[0].rounded()} d={paths.of_line(playing.line)}/>
    }
    if hand.tool != :scribble {
      // A handle lasts only as long as its cloud, so the focus can't pass to another.
      for number, cloud in @saved_clouds key cloud.puffs {
        <CloudHandle number={number + 1} puffs={cloud.puffs}/>
      }
    }
    <SunHandle/>
    for number, end in stage.loose_ends { <LooseThread number={number + 1} end={end}/> }
    for number, cloud in stage.clouds key number {
      if stage.is_being_sewn(cloud) and cloud.stitches.last() is some(stitch) {
        <Needle stitch={stitch}/>
      }
    }
  </svg>
}

// The artwork has a layer of its own, so it isn't drawn again whenever something moves over it.
view Underlay() {
  <div class="underlay">
    <div
      class="paper"
      style.left="{100.0 * studio.page.left / F64(sheet.width)}%"
      style.top="{100.0 * studio.page.top / F64(sheet.height)}%"
      style.width="{100.0 * studio.page.width() / F64(sheet.width)}%"
      style.height="{100.0 * studio.page.height() / F64(sheet.height)}%"
    >
      if portfolio.shown is some(file) {
        <img key={studio.work.artwork} file={file} alt="Your artwork"/>
      }
    </div>
  </div>
}

// Dims the margin, and whatever is in it.
view Veil() {
  live page = studio.page

  <path
    class="veil"
    d="M0 0H{sheet.width}V{sheet.height}H0ZM{@page.left} {@page.top}v{@page.height()}h{@page.width()}V{@page.top}Z"
  />
}

view LooseThread(number: Int, end: stage.LooseEnd) {
  live curve = paths.of_line(end.thread.curve(end.pulled))
  live bead = end.thread.bead

  <path class="thread-edge" d={@curve}/>
  <path class="thread" d={@curve}/>
  <g
    class="handle bead"
    transform="translate({@bead.x} {@bead.y})"
    tabindex="0"
    role="button"
    aria-label="Pull thread {number}"
    on.keydown.enter={hand.pull(end.member, end.bead())}
    on.keydown.space.prevent={hand.pull(end.member, end.bead())}
  >
    <circle r={hand.bead_reach}/>
    <g class="glass">
      <circle r="33" fill="#e2493f" stroke="#8f2430" stroke-width="6"/>
      <circle cx="-10" cy="-11" r="9" fill="#ffd9d0" stroke="none"/>
    </g>
  </g>
}

// The needle stands in the newest stitch, and points out from the cloud.
view Needle(stitch: Stitch) {
  live angle = Vector.at(stitch.bite).angle_to(Vector.at(stitch.to)).to_degrees()

  <g class="needle" transform="translate({stitch.bite.x} {stitch.bite.y}) rotate({@angle})">
    <path class="slack" d="M250 0C330 -170 120 -190 40 -20"/>
    <path d="M0 0L255 -15A15 15 0 0 1 255 15ZM222 0L255 6A6 6 0 0 0 255 -6Z"/>
  </g>
}

view CloudHandle(number: Int, puffs: [Puff]) {
  live carried = stage.as_carried(puffs)

  <path
    id={hand.handle_id(puffs[0])}
    class="handle cloud-handle"
    d={paths.of_outline(outline.around(@carried))}
    tabindex="0"
    role="application"
    aria-label="Cloud {number}, which the arrow keys move and Delete removes"
    on.keydown={
      if take_arrow(event) is some(step) { hand.nudge(:cloud(puffs[0]), step) }
      if event.key is "Delete" | "Backspace" and not event.repeat {
        changes.make(:remove_cloud(puffs[0]))
      }
    }
  />
}

// This is over the clouds, so the sun can be fetched out from behind one.
view SunHandle() {
  <circle
    class="handle sun-handle"
    class.lost={stage.is_sun_lost}
    cx={stage.sun.x}
    cy={stage.sun.y}
    r={light.face_radius}
    tabindex="0"
    role="application"
    aria-label="The sun, which the arrow keys move"
    on.keydown={if take_arrow(event) is some(step) { hand.nudge(:sun, step) }}
  />
}

fn take_arrow(event: KeyEvent) -> Vector? {
  step = match event.key {
    "ArrowLeft" => Vector(-key_step, 0.0)
    "ArrowRight" => Vector(key_step, 0.0)
    "ArrowUp" => Vector(0.0, -key_step)
    "ArrowDown" => Vector(0.0, key_step)
    else => return none
  }

  event.prevent_default()
  step
}
