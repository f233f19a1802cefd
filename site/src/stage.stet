// The canvas, and the loop that paints it.
import browser
import ./paint/brush { Pen }
import ./paint/cloud
import ./paint/layout { Layout }
import ./paint/sky

fn window_layout() -> Layout {
  (width, height) = Window.size()
  Layout {
    width: F64(max(width, 200)),
    height: F64(max(height, 200)),
    pixel_ratio: min(window.device_pixel_ratio, 2.0),
  }
}

// This wipes the canvas too.
fn fit(pen: Pen, layout: Layout) {
  pen.canvas.width = (layout.width * layout.pixel_ratio).to_int_clamped(1, 16_000)
  pen.canvas.height = (layout.height * layout.pixel_ratio).to_int_clamped(1, 16_000)
  pen.scale(layout.pixel_ratio, layout.pixel_ratio)
}

fn animate(canvas: HTMLCanvasElement) {
  pen = canvas.get_context("2d") else return
  loop {
    (layout, colors) = (window_layout(), sky.sky_for(:calm))
    fit(pen, layout)
    cloud.paint_haze(pen, layout)
    sky.paint(pen, layout, colors)
    cloud.paint_far_side(pen, layout, colors)
    cloud.paint_frame(pen, layout, colors)
    await Window.wait_for(["resize"])
  }
}

pub view Stage() {
  <canvas
    class="stage"
    role="img"
    aria-label="The storm"
    on.mount={await animate(element)}
  ></canvas>
}
