// Runs the lab, and draws it on each frame.
import browser
import gpu
import graphics
import ../draw/scene { Scene }
import ../rules/drift { ticks_per_second }
import ../rules/lab { Lab }

pub var has_gpu: Bool? = none
var is_gpu_new = false
var screen: HTMLCanvasElement? = none

pub fn draw_on(canvas: HTMLCanvasElement) { @screen = canvas }

// A browser may take its GPU away, as after a long sleep, and then have none for a while.
task find_gpu {
  loop {
    @has_gpu = await gpu.start()
    if @has_gpu == true {
      @is_gpu_new = true
      await gpu.lost()
      @has_gpu = none
    }

    await sleep(2s)
  }
}

// The lab is kept on the CPU, so it outlasts a lost GPU.
task play {
  var lab = Lab(), scene: Scene? = none
  var last_frame = await Window.next_frame(), ticks_due = 0.25
  loop {
    now = await Window.next_frame()

    // A hidden tab gets no frames, so the gap is limited.
    ticks_due += min(now - last_frame, 100.0) / 1000.0 * ticks_per_second
    last_frame = now
    ticks = ticks_due.to_int_clamped()
    ticks_due -= F64(ticks)
    for _ in 0..ticks { lab.tick() }

    if @has_gpu != true { continue }
    if replace(edit @is_gpu_new, false) { scene = Scene(lab) }
    if @screen is some(canvas) and edit scene is some(picture) {
      graphics.resize_to_display(canvas)
      picture.draw(canvas, lab, F64(ticks) / ticks_per_second)
    }
  }
}
