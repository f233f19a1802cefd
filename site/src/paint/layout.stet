// Where things go on a canvas that fills the window. `is_short` and `is_narrow` are its only
// breakpoints, and site/small_windows.css has the same two for everything outside the canvas.
import ./brush { Point, point }

pub data Area { left: F64, top: F64, right: F64, bottom: F64 }

pub fn Area.width(self) -> F64 { @right - @left }
pub fn Area.height(self) -> F64 { @bottom - @top }

// Both shares run from 0 to 1, starting at the top left corner.
pub fn Area.at(self, across: F64, down: F64) -> Point {
  point(@left + @width() * across, @top + @height() * down)
}

pub data Layout { width: F64, height: F64, pixel_ratio: F64 = 1.0 }

// A small phone that's held upright is both short and narrow.
pub fn Layout.is_short(self) -> Bool { @height < 520.0 }

pub fn Layout.is_narrow(self) -> Bool {
  if @is_short() { @width < 560.0 and @height >= 440.0 } else { @width < 760.0 }
}

// The citadel stands at this height.
pub fn Layout.cloud_top(self) -> F64 {
  if @is_short() { return 62.0 }
  (@height * 0.27).clamp(190.0, 300.0)
}

// The citadel's middle and its scale. It moves aside and shrinks to leave room for the order.
pub fn Layout.citadel(self) -> (F64, F64) {
  if @is_narrow() {
    return (@width - 72.0, if @is_short() { 0.2 } else { 0.36 })
  }

  scale = min((@cloud_top() - 8.0) / 200.0, (@width - 400.0) / 520.0)
  (max(@width / 2.0, 430.0 + 185.0 * scale), max(scale, 0.2))
}

// The inside of the storm, where the stone flies. small_windows.css keeps the glow outside it.
pub fn Layout.field(self) -> Area {
  margin = if @is_narrow() { 26.0 } else { @width * 0.085 }
  top = @cloud_top() + if @is_short() { 24.0 } else { 52.0 }
  footer = if not @is_short() { 178.0 } else if @is_narrow() { 146.0 } else { 112.0 }
  Area { left: margin, top, right: @width - margin, bottom: max(@height - footer, top + 40.0) }
}

// Where the stone is sliced. It leaves room for the verdict, which is below it or beside it.
pub fn Layout.bench(self) -> Area {
  if @is_narrow() {
    return Area {
      left: 20.0,
      top: 56.0,
      right: @width - 20.0,
      bottom: max(@height * 0.53, 275.0) - 8.0,
    }
  }

  room = @width - min(@width * 0.46, 440.0)
  margin = if @is_short() { 16.0 } else { @height * 0.1 }
  Area { left: room * 0.07, top: margin + 24.0, right: room * 0.93, bottom: @height - margin }
}
