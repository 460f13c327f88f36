// Traces part of the drawing onto a canvas, so that a PNG has the very shapes that the sheet shows.
// A page may not load an SVG that it has made as an image, or the browser could do this itself.
import browser
import ./frame { Frame }

pub data NoCanvas {}

// Has just what's on the page, on a clear ground. It fails if the browser has no room for it.
pub fn png_of(part: Element, page: Frame, width: Int, height: Int) -> Blob {
  canvas = OffscreenCanvas(width, height)
  pen = canvas.get_context("2d") else fail NoCanvas {}
  pen.scale(F64(width) / page.width(), F64(height) / page.height())
  pen.translate(-page.left, -page.top)
  pen.line_cap = :round
  pen.line_join = :round
  pen.stroke_style = "transparent"
  trace_element(pen, part)
  await canvas.convert_to_blob(type: "image/png")
}

// This knows only as much of SVG as clouds are drawn with.
fn trace_element(pen: OffscreenCanvasRenderingContext2D, element: Element) {
  pen.save()
  for name in element.get_attribute_names() {
    apply(pen, name, element.get_attribute(name) else "")
  }

  match element.tag_name {
    "g" => for child in element.children { trace_element(pen, child) }
    "path" => {
      shape = shape_of(element)
      pen.fill(shape)
      pen.stroke(shape)
    }
    "clipPath" => {}
    else => panic("clouds have no other elements")
  }

  pen.restore()
}

fn apply(pen: OffscreenCanvasRenderingContext2D, name: Str, value: Str) {
  match name {
    "fill" => pen.fill_style = if value == "none" { "transparent" } else { value }
    "stroke" => pen.stroke_style = value
    "stroke-width" => pen.line_width = numbers(value)[0]
    "stroke-opacity" => pen.global_alpha = numbers(value)[0]
    "stroke-dasharray" => pen.set_line_dash(numbers(value))
    "transform" => {
      offset = numbers(argument("translate", value))
      pen.translate(offset[0], offset[1])
    }
    "clip-path" => {
      edge = document.query_selector("{argument("url", value)} > path") else panic("it's drawn")
      pen.clip(shape_of(edge))
    }
    "d" | "id" | "class" => {}
    else => panic("clouds have no other attributes")
  }
}

fn shape_of(path: Element) -> Path2D {
  Path2D(path.get_attribute("d") else panic("a path has data"))
}

fn argument(function: Str, call: Str) -> Str {
  call.strip_prefix(function + "(")?.strip_suffix(")") else panic("clouds use no other function")
}

fn numbers(text: Str) -> List<F64> {
  text.words().list().map(word => word.to_float() else panic("it's a number"))
}
