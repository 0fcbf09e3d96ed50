// Draws the lab on the canvas, whenever the browser has a GPU.
import browser
import gpu
import graphics
import ../draw/scene { Scene }
import ../rules/lab { Lab }
import ./inspecting

pub var has_gpu: Bool? = none
var is_gpu_new = false
var canvas: HTMLCanvasElement? = none

pub fn draw_on(canvas: HTMLCanvasElement) { @canvas = canvas }

// A browser may take its GPU away, as after a long sleep, and then have none for a while.
task find_gpu {
  loop {
    @has_gpu = await gpu.start()
    if @has_gpu == true {
      @is_gpu_new = true
      await gpu.lost()
      @has_gpu = none
    }

    await sleep(2s)
  }
}

// `scene` is kept on the GPU, so each new GPU needs another. `seconds` is how far the lab has moved
// on since the last frame.
pub fn draw(edit scene: Scene?, lab: Lab, seconds: F64) {
  if @has_gpu != true { return }
  if replace(edit @is_gpu_new, false) { scene = Scene(lab) }
  if @canvas is some(canvas) and edit scene is some(picture) {
    graphics.resize_to_display(canvas)
    picture.draw(canvas, lab, seconds, inspecting.held_lens, inspecting.is_xray)
  }
}
