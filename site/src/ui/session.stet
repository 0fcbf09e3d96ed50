// Runs the lab, and draws it on each frame.
import browser
import gpu
import graphics
import ../draw/scene { Scene }
import ../rules/drift { ticks_per_second }
import ../rules/lab { Command, Lab, Stand }
import ../saving/classes { class_var }
import ../saving/saved_board
import ../saving/saved_tubes
import ./inspecting
import ./reading { Reading }

const fast_speed = 4.0

// Figures that changed at every frame would be too quick to read.
const ms_between_readings = 150.0

// The page opens with the mud already on its way through.
const head_start_seconds = 4

pub var readings: List<Reading> = []
pub var caption: Text? = none
pub var is_demo = true
pub var can_undo = false
pub var can_redo = false
pub var is_paused = false
pub var is_fast = false
pub var has_gpu: Bool? = none
var is_gpu_new = false
var screen: HTMLCanvasElement? = none

// A new class takes this back, and then gets a lab of its own at the next frame.
live has_lab = class_var(false)

// These wait for the next frame.
var commands: List<Command> = []

pub live is_backwashing = @readings.any(reading => reading.status == :backwashing)
live speed = if @is_paused { 0.0 } else if @is_fast { fast_speed } else { 1.0 }

pub fn send(command: Command) { @commands.push(command) }
pub fn toggle_pause() { @is_paused = not @is_paused }
pub fn toggle_fast() { @is_fast = not @is_fast }
pub fn draw_on(canvas: HTMLCanvasElement) { @screen = canvas }

// A browser may take its GPU away, as after a long sleep, and then have none for a while.
task find_gpu {
  loop {
    @has_gpu = await gpu.start()
    if @has_gpu == true {
      @is_gpu_new = true
      await gpu.lost()
      @has_gpu = none
    }

    await sleep(2s)
  }
}

// The lab is kept on the CPU, so it outlasts a lost GPU.
task play {
  var lab = Lab(designs: saved_tubes.designs()), scene: Scene? = none
  @has_lab.set(true)
  run(edit lab, head_start_seconds * ticks_per_second)

  var last_frame = await Window.next_frame(), next_reading = 0.0, ticks_due = 0.25
  loop {
    now = await Window.next_frame()

    // A hidden tab gets no frames, so the gap is limited.
    ticks_due += min(now - last_frame, 100.0) / 1000.0 * ticks_per_second * @speed
    last_frame = now
    ticks = ticks_due.to_int_clamped()
    ticks_due -= F64(ticks)

    // Any tab may have started a new class. What's waiting was meant for the old one's tubes.
    if not @has_lab.value {
      (lab, @commands, next_reading) = (Lab(), [], now)
      @has_lab.set(true)
    }

    given = replace(edit @commands, [])
    if not given.is_empty() { obey(edit lab, given) }
    run(edit lab, ticks)
    if now >= next_reading or not given.is_empty() {
      @readings = Stand.all.map(stand => Reading.of(stand, lab.trial(stand)))
      @is_demo = lab.demo is not none
      (@can_undo, @can_redo) = (lab.history.can_undo(), lab.history.can_redo())
      @caption = inspecting.caption_for(lab)
      next_reading = now + ms_between_readings
    }

    if @has_gpu != true { continue }
    if replace(edit @is_gpu_new, false) { scene = Scene(lab) }
    if @screen is some(canvas) and edit scene is some(picture) {
      graphics.resize_to_display(canvas)
      picture.draw(
        canvas,
        lab,
        F64(ticks) / ticks_per_second,
        inspecting.held_lens,
        inspecting.is_xray,
      )
    }
  }
}

// Only a person's designs are saved, or an idle tab's demo would replace them.
fn obey(edit lab: Lab, given: [Command]) {
  before = lab.designs()
  for command in given { lab.obey(command) }
  saved_tubes.save_changes(before, lab.designs())
}

fn run(edit lab: Lab, ticks: Int) {
  for _ in 0..ticks { tick(edit lab) }
}

fn tick(edit lab: Lab) {
  claim any Lab.tick(_) returned scores { saved_board.save_scores(scores) called }

  saved_board.save_scores(lab.tick())
}
