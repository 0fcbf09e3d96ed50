// A magnifying glass. The filter under it is drawn again, closer up, so that it stays sharp.
import graphics { Frame, RenderPass, Texture }
import shading { Camera2d, Rgba, Vec2, abs, black, rgb, smoothstep, transparent, vec2 }
import ../rules/lab { Stand }
import ./figure { Figure }
import ./room
import ./shapes { Area, Pen, coat, shade_area }

// In cells.
const radius: F32 = 11
const power: F32 = 3.5

pub data Lens { stand: Stand, at: Vec2 }

pub fn Lens.look_at(self, edit frame: Frame, figure: Figure, stain: Texture, pen: Pen) -> Texture {
  side = (2 * radius / pen.pixel).to_int_clamped(1, 2048)
  frame.render_to_texture(side, side, transparent, (edit pass) => {
    pass.camera = Camera2d { top_left: @at - radius / power, size: vec2(2, 2) * (radius / power) }
    figure.draw(edit pass, stain, 0, Pen { ..pen, pixel: pen.pixel / power })
  })
}

pub fn draw(edit pass: RenderPass, center: Vec2, close_up: Texture, pen: Pen) {
  area = Area { left: center.x, top: center.y, right: center.x, bottom: center.y }.grown(radius + 2)
  shade_area(edit pass, area, at => color_at(at - center, close_up, pen))
}

fn color_at(offset: Vec2, close_up: Texture, pen: Pen) -> Rgba {
  from_rim = offset.length() - radius
  bulge = 0.9 + 0.1 * (offset.length() / radius).powi(6)
  seen = close_up.sample(offset * (bulge * 0.5 / radius) + 0.5).rgb()
  shadow = coat(transparent, black, smoothstep(2, 0, from_rim) * 0.7)
  glass = coat(shadow, seen * (1 - smoothstep(-2, 0, from_rim) * 0.5), pen.inside(from_rim))
  coat(glass, room.polished(from_rim / 0.3) * rgb(2.6, 1.5, 0.5), pen.inside(abs(from_rim) - 0.3))
}
