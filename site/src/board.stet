// The canvas.
import browser
import ./hand
import ./picture/layout { Layout, Point, cell_size }
import ./picture/picture { paint_scene }
import ./picture/playback { scene_during }
import ./picture/scene { Scene, scene_of }
import ./picture/scenery { paint_scenery }
import ./picture/targets { Target, target_at }
import ./rules/meadow { Meadow }
import ./session

pub var layout = layout_for_window()

fn layout_for_window() -> Layout {
  (width, height) = Window.size()
  if width <= height { :tall } else { :wide }
}

task follow_window {
  loop {
    await Window.wait_for(["resize"])
    @layout = layout_for_window()
  }
}

// When the browser restarts its graphics, it gives each canvas back blank, in its own time.
var wipes = 0

// The scenery has thousands of shapes, so it's painted aside, and again only when it changes or
// has been wiped.
fn paint_frames(canvas: HTMLCanvasElement) {
  pen = canvas.get_context("2d") else return
  backdrop = document.create_element("canvas")
  backdrop_pen = backdrop.get_context("2d") else return
  for surface in [canvas, backdrop] { surface.on_contextrestored(_ => @wipes += 1) }
  var painted: (Int, Layout, Meadow, Int)? = none
  loop {
    now = await Window.next_frame()
    width = (F64(canvas.client_width) * window.device_pixel_ratio).to_int_clamped(1, 4096)
    scale = F64(width) / @layout.width
    if painted != (width, @layout, session.meadow, @wipes) {
      painted = (width, @layout, session.meadow, @wipes)
      canvas.width = width
      canvas.height = (@layout.height * scale).to_int_clamped(1, 8192)
      backdrop.width = canvas.width
      backdrop.height = canvas.height
      backdrop_pen.scale(scale, scale)
      paint_scenery(backdrop_pen, @layout, session.meadow)
    }

    pen.reset_transform()
    pen.draw_image(backdrop, 0, 0)
    pen.scale(scale, scale)
    seconds = if session.prefers_stillness() { 0.0 } else { now / 1000.0 }
    paint_scene(pen, @layout, current_scene(), hand.offer, seconds)
  }
}

fn current_scene() -> Scene {
  match session.playing {
    some(turn) => scene_during(turn, session.progress)
    none => scene_of(session.game)
  }
}

fn place_of(event: PointerEvent) -> Point {
  Point { x: event.x, y: event.y } * (@layout.width / event.width)
}

fn target_under(event: PointerEvent) -> Target? {
  target_at(place_of(event), @layout, session.game, hand.markers)
}

pub view Board() {
  var pressed_at = Point {}

  fn press(event: PointerEvent) {
    if event.button != 0 { return }
    @pressed_at = place_of(event)
    hand.press(target_under(event))
  }

  fn release(event: PointerEvent) {
    has_travelled = (place_of(event) - @pressed_at).length() > 0.3 * cell_size
    hand.release(target_under(event), event.touch, has_travelled)
  }

  <canvas
    class="board {@layout.name}"
    class.pointing={hand.pointed is not none}
    role="img"
    aria-label="The meadow"
    on.mount={await paint_frames(element)}
    on.pointerdown={press(event)}
    on.pointermove={hand.point_at(target_under(event))}
    on.pointerup={release(event)}
    on.pointerleave={hand.point_at(none)}
    on.pointercancel={hand.cancel_press()}
  ></canvas>
}
