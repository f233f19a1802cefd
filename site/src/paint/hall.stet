// The judge's hall, behind the bench.
import browser
import ./brush { Pen, fade, point, polygon, scatter, trace_arch }
import ./color { mist, night }
import ./layout { Layout }

// `shelf` is the height of the top of the bench.
pub fn paint(pen: Pen, layout: Layout, shelf: F64) {
  pen.fill_style = fade(pen, 0.0, shelf, [night.css(), "#1e2762"])
  pen.fill_rect(0, -1, layout.width, shelf + 2.0)
  paint_arches(pen, layout, shelf)
  pen.fill_style = fade(pen, shelf, layout.height, ["#0b0e28", "#151a46"])
  pen.fill_rect(0, shelf, layout.width, layout.height - shelf)
  paint_shelf(pen, layout, shelf)
}

// The arches are spaced so that one stands behind each stone.
fn paint_arches(pen: Pen, layout: Layout, shelf: F64) {
  bench = layout.bench()
  top = max(bench.top - 50.0, 44.0)
  pen.fill_style = fade(pen, top, shelf, ["#6f9bff22", "#6f9bff08"])
  pen.stroke_style = mist.css(0.2)
  pen.line_width = 1.5
  for arch in -1..5 {
    sill = point(bench.at(0.25 + F64(arch) * 0.5, 0.0).x, shelf)
    for inset in [0.0, 8.0] {
      trace_arch(pen, sill, bench.width() * 0.24 - inset, shelf - top - inset)
      pen.fill()
      pen.stroke()
    }
  }
}

fn paint_shelf(pen: Pen, layout: Layout, shelf: F64) {
  depth = layout.bench().height() * 0.02
  pen.fill_style =
    fade(pen, shelf, shelf + depth * 3.5, ["#c9ecff", "#5d9be0", "#3f6fc4", "#3f6fc455"])
  pen.fill_rect(0, shelf, layout.width, depth + 1.0)
  for icicle in 0..(layout.width / 12.0).to_int_clamped(0, 400) {
    root = point(scatter(icicle, 1) * layout.width, shelf + depth)
    length = depth * (0.5 + scatter(icicle, 2).powi(3) * 2.2)
    polygon(pen, [root - point(3.5, 0.0), root + point(3.5, 0.0), root + point(0.0, length)])
  }
}
