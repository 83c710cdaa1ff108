// The few shapes that all the pictures are made of.
import browser
import math { tau }

pub type Pen = CanvasRenderingContext2D
pub type Point = (F64, F64)

// Draws on every frame, in CSS pixels, and keeps the canvas as sharp as the screen is.
pub fn paint_each_frame(canvas: HTMLCanvasElement, draw: fn(Pen, F64, F64)) {
  pen = canvas.get_context("2d") else return
  loop {
    (width, height) = (F64(canvas.client_width), F64(canvas.client_height))
    ratio = min(window.device_pixel_ratio, 2.0)
    pixels = ((width * ratio).to_int_clamped(), (height * ratio).to_int_clamped())
    if (canvas.width, canvas.height) != pixels {
      canvas.width = pixels.0
      canvas.height = pixels.1
    }

    pen.set_transform(ratio, 0, 0, ratio, 0, 0)
    pen.clear_rect(0, 0, width, height)
    pen.line_cap = :round
    pen.line_join = :round
    if width > 0.0 and height > 0.0 { draw(pen, width, height) }
    _ = await Window.next_frame()
  }
}

// Draws with the origin moved, and then puts the pen back as it was.
pub fn place(pen: Pen, at: Point, draw: fn(), scale: F64 = 1.0, angle: F64 = 0.0) {
  pen.save()
  pen.translate(at.0, at.1)
  pen.scale(scale, scale)
  pen.rotate(angle)
  draw()
  pen.restore()
}

// Lets what's behind the canvas show through all that has been drawn.
pub fn dim(pen: Pen, width: F64, height: F64, opacity: F64) {
  if opacity >= 1.0 { return }
  pen.save()
  pen.global_composite_operation = :destination_out
  block(pen, (0.0, 0.0), width, height, "rgb(0 0 0 / {1.0 - opacity})")
  pen.restore()
}

pub fn block(pen: Pen, corner: Point, width: F64, height: F64, color: Str) {
  pen.fill_style = color
  pen.fill_rect(corner.0, corner.1, width, height)
}

pub fn disc(pen: Pen, center: Point, radius: F64, color: Str) {
  pen.fill_style = color
  pen.begin_path()
  pen.arc(center.0, center.1, radius, 0, tau)
  pen.fill()
}

// A circle round the origin, or a part of one.
pub fn ring(pen: Pen, radius: F64, width: F64, color: Str, from: F64 = 0.0, sweep: F64 = tau) {
  pen.stroke_style = color
  pen.line_width = width
  pen.begin_path()
  pen.arc(0, 0, radius, from, from + sweep)
  pen.stroke()
}

pub fn line(pen: Pen, points: [Point], width: F64, color: Str) {
  pen.stroke_style = color
  pen.line_width = width
  trace_path(pen, points)
  pen.stroke()
}

pub fn shape(pen: Pen, corners: [Point], color: Str) {
  pen.fill_style = color
  trace_path(pen, corners)
  pen.fill()
}

fn trace_path(pen: Pen, points: [Point]) {
  pen.begin_path()
  for (x, y) in points { pen.line_to(x, y) }
}

// A soft pool of color. `rgb` is three numbers, such as "255 200 120".
pub fn glow(pen: Pen, center: Point, radius: F64, rgb: Str, opacity: F64) {
  (x, y) = center
  pool = pen.create_radial_gradient(x, y, 0, x, y, radius)
  pool.add_color_stop(0, "rgb({rgb} / {opacity})")
  pool.add_color_stop(0.5, "rgb({rgb} / {opacity * 0.5})")
  pool.add_color_stop(1, "rgb({rgb} / 0)")
  pen.fill_style = pool
  pen.fill_rect(x - radius, y - radius, 2.0 * radius, 2.0 * radius)
}
