// The whole picture: the filters side by side, each in an equal share of the canvas.
import browser
import graphics { Frame }
import shading { black, vec2 }
import ../rules/lab { Lab, Stand }
import ./figure { Figure }
import ./layout
import ./lens { Lens }
import ./shapes { Pen }

pub type Scene { figures: List<Figure>, time: F64 = 0.0 }

pub fn Scene.new(lab: Lab) -> Scene {
  Scene { figures: Stand.all.map(stand => Figure(lab.filter(stand))) }
}

// `seconds` is how far the lab has moved on since the last picture.
pub fn Scene.draw(
  edit self,
  canvas: HTMLCanvasElement,
  lab: Lab,
  seconds: F64,
  held: Lens?,
  is_xray: Bool,
) {
  // The shaders' clock starts over now and then, before an F32 would get too coarse for it.
  @time = (@time + seconds).floor_mod(1000.0)
  var frame = Frame.new(canvas)
  for stand in Stand.all { @figures[Int(stand)].update(lab.filter(stand), F32(seconds)) }

  stains =
    Stand.all.map(stand => @figures[Int(stand)].advance_haze(edit frame, Int(stand), F32(seconds)))

  (width, height, count) = (frame.width, frame.height, Stand.all.size)
  camera = layout.camera_for(vec2(F32(width) / F32(count), F32(height)))
  pen = Pen { time: F32(@time), pixel: camera.size.y / F32(height), is_xray }
  close_up =
    held.map(it => it.look_at(edit frame, @figures[Int(it.stand)], stains[Int(it.stand)], pen))
  frame.render_to_screen(black, (edit pass) => {
    pass.camera = camera
    for slot, stand in Stand.all {
      (left, right) = (width * slot / count, width * (slot + 1) / count)
      if left == right { continue }
      pass.set_viewport(left, 0, right - left, height)
      @figures[Int(stand)].draw(edit pass, stains[slot], F32(slot) * camera.size.x, pen)
    }

    // The lens may overlap the next filter, so it's drawn on the whole canvas.
    if held is some(it) and close_up is some(picture) {
      pass.set_viewport(0, 0, width, height)
      pass.camera.size.x *= F32(count)
      lens.draw(edit pass, it.at + vec2(F32(Int(it.stand)) * camera.size.x, 0), picture, pen)
    }
  })
}
