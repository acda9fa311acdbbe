// The canvas.
import browser
import ./picture/layout { Layout }
import ./picture/picture { paint_scene }
import ./picture/scene { scene_of }
import ./rules/game { Game }
import ./picture/scenery { paint_scenery }
import ./rules/meadow { Meadow }

var game = Game(:picnic)

pub var layout = layout_for_window()

fn layout_for_window() -> Layout {
  (width, height) = Window.size()
  if width < height { :tall } else { :wide }
}

task follow_window {
  loop {
    await Window.wait_for(["resize"])
    @layout = layout_for_window()
  }
}

// The scenery has thousands of shapes, so it's painted aside, and again only when it changes.
fn paint_frames(canvas: HTMLCanvasElement) {
  pen = canvas.get_context("2d") else return
  backdrop = document.create_element("canvas")
  backdrop_pen = backdrop.get_context("2d") else return
  var painted: (Int, Layout, Meadow)? = none
  loop {
    now = await Window.next_frame()
    width = (F64(canvas.client_width) * window.device_pixel_ratio).to_int_clamped(1, 4096)
    scale = F64(width) / @layout.width
    if painted != (width, @layout, Meadow.picnic) {
      painted = (width, @layout, Meadow.picnic)
      canvas.width = width
      canvas.height = (@layout.height * scale).to_int_clamped(1, 8192)
      backdrop.width = canvas.width
      backdrop.height = canvas.height
      backdrop_pen.scale(scale, scale)
      paint_scenery(backdrop_pen, @layout, :picnic)
    }

    pen.reset_transform()
    pen.draw_image(backdrop, 0, 0)
    pen.scale(scale, scale)
    paint_scene(pen, @layout, scene_of(@game), now / 1000.0)
  }
}

pub view Board() {
  <canvas
    class="board {@layout.name}"
    role="img"
    aria-label="The meadow"
    on.mount={await paint_frames(element)}
  ></canvas>
}
