// The tank as it's seen through the glass. The backdrop has a canvas of its own, under the one
// that's drawn again for each frame.
import browser
import ../art/pen { Pen, point }
import ../art/scene
import ../art/scenery
import ../art/stage
import ../art/tags { Tag }
import ../hand
import ../session
import ../show
import ../words

const pixels_across = (stage.width * stage.sharpness).to_int_clamped()
const pixels_down = (stage.height * stage.sharpness).to_int_clamped()

fn pen_for(canvas: HTMLCanvasElement) -> Pen? {
  pen = try canvas.get_context("2d")
  pen.set_transform(stage.sharpness, 0, 0, stage.sharpness, 0, 0)
  pen
}

fn animate(canvas: HTMLCanvasElement) {
  pen = pen_for(canvas) else return
  loop {
    _ = await Window.next_frame()
    zoom = stage.label_zoom(F64(canvas.client_width))
    scene.draw(
      pen, session.game.aquarium, show.puppets, session.tick_share, show.idle_seconds, zoom,
    )
    for flourish in show.flourishes { flourish.draw(pen, zoom) }
    draw_hint(pen, zoom)
  }
}

fn draw_hint(pen: Pen, zoom: F64) {
  pointer = hand.hover else return
  hint = words.pointer_hint(session.tank, hand.aimed_at else return)
  Tag(hint, pointer - point(0, 30) * zoom, zoom).draw(pen, "rgb(8 25 30 / 0.85)")
}

pub view Glass() {
  <div class="glass">
    <canvas
      width={pixels_across}
      height={pixels_down}
      aria-hidden="true"
      on.mount={if pen_for(element) is some(pen) { scenery.paint_backdrop(pen) }}
    ></canvas>
    <canvas
      id="tank"
      width={pixels_across}
      height={pixels_down}
      role="img"
      aria-label="The tank"
      class.over-cave={hand.aimed_at is some(:cave(_))}
      on.pointerdown={hand.press_down(event)}
      on.pointermove={hand.move(event)}
      on.pointerup={hand.lift(event)}
      on.pointercancel={hand.let_go()}
      on.lostpointercapture={hand.let_go()}
      on.pointerleave={hand.leave()}
      on.mount={await animate(element)}
    ></canvas>
  </div>
}
