// The canvas, and the loop that keeps it moving.
import browser
import page
import ./bounds { Bounds }
import ./camera { Arrow, Camera }
import ./current
import ./notes/covers { Covers }
import ./notes/placing { Notes }
import ./paint/ghost { Apparition }
import ./paint/notes
import ./paint/scene
import ./pointer
import ./toy/clock
import ./toy/labels
import ./toy/smoke
import ./toy/speech
import ./toy/viewpoint
import ./vector { xy }

var ghost_arrow: Arrow? = none

pub view Stage() {
  live quote = if speech.remark is some(text) { " It says: {text}" } else { "" }

  <canvas
    id="stage"
    role="img"
    aria-label="A toy rocket with a glass fuel tank, over a barge at sunset.{@quote}"
    data-cursor={pointer.cursor}
    on.pointerdown={pointer.press(event)}
    on.pointermove={pointer.move(event)}
    on.pointerup={pointer.release(event)}
    on.pointercancel={pointer.cancel(event)}
    on.mount={await animate(element)}
  ></canvas>

  // It isn't on the canvas, where the tools or the card could hide it.
  if @ghost_arrow is some(arrow) {
    <svg
      id="ghost-arrow"
      viewBox="-16 -16 32 32"
      role="img"
      aria-label="The ghost is out of the picture"
      style.left="{arrow.pixel.x.round()}px"
      style.top="{arrow.pixel.y.round()}px"
    >
      <polygon points="14,0 -9,11 -4,0 -9,-11" transform="rotate({arrow.degrees.round()})"/>
    </svg>
  }
}

fn animate(canvas: HTMLCanvasElement) {
  // This never lends the autopilot a hand by playing the player's part. It only keeps up a drag.
  claim never uses current.allow except [pointer.follow_view]
  claim never uses current.choose

  pen = canvas.get_context("2d") else return
  var last_frame = await Window.next_frame()
  loop {
    camera = Camera(viewpoint.view, F64(canvas.client_width), F64(canvas.client_height))
    pointer.follow_view(camera)
    paint(canvas, pen, camera)
    now = await Window.next_frame()
    clock.advance(now - last_frame)
    last_frame = now

    // The bubble and the labels keep clear of the card, which may have only just appeared.
    await next_draw()
  }
}

fn paint(canvas: HTMLCanvasElement, pen: CanvasRenderingContext2D, camera: Camera) {
  sharpness = min(window.device_pixel_ratio, 2.0)
  resize(canvas, camera.width * sharpness, camera.height * sharpness)

  world = current.flight.world.glimpse(clock.spare_seconds)
  rival = current.race.ghost.map(it => Apparition {
    world: it.flight.world.glimpse(clock.spare_seconds),
    engine: it.flight.engine,
  })

  @ghost_arrow = if rival is some(seen) {
    camera.arrow_to(seen.world.booster.pose.position)
  } else {
    none
  }

  scene.aim(pen, camera, sharpness)
  scene.paint(pen, camera.picture(), current.flight, world, smoke.effects.specks, rival)
  has_words = speech.remark is not none or not labels.untried.is_empty()
  hidden = if has_words { covers_of(camera) } else { Covers {} }
  placed = Notes(camera, labels.untried, speech.remark, world.booster.pose, hidden)
  notes.paint(pen, camera, placed, clock.unhurried_seconds + clock.spare_seconds)
}

// The style sheets place these, so this asks the page where they are.
fn covers_of(camera: Camera) -> Covers {
  Covers {
    overhead: [".scene header", ".tools"].filter_map(it => hidden_by(it, camera)),
    card: hidden_by(".landing", camera),
    others: [".toasts", "#ghost-arrow", "[role=tooltip]"].filter_map(it => hidden_by(it, camera)),
  }
}

fn hidden_by(selector: Str, camera: Camera) -> Bounds? {
  (cover, stage) = (try page.rect(selector), try page.rect("#stage"))
  corner = xy(cover.x - stage.x, cover.y - stage.y)
  Bounds.around([corner, corner + xy(cover.width, cover.height)].map(it => camera.to_world(it)))
}

// Setting a canvas's size is slow, even if it's the size that it had.
fn resize(canvas: HTMLCanvasElement, width: F64, height: F64) {
  (across, down) = (width.to_int_clamped(1, 8192), height.to_int_clamped(1, 8192))
  if canvas.width != across { canvas.width = across }
  if canvas.height != down { canvas.height = down }
}
