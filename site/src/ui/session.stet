// Runs the lab frame by frame, with the commands that the controls send it.
import ../draw/scene { Scene }
import ../rules/drift { ticks_per_second }
import ../rules/lab { Command, Lab, Stand }
import ../saving/classes { class_var }
import ../saving/saved_board
import ../saving/saved_tubes
import ./inspecting
import ./pace { Pace }
import ./reading { Reading }
import ./screen

const fast_speed = 4.0

// Figures that changed at every frame would be too quick to read.
const ms_between_readings = 150.0

// The page opens with the mud already on its way through.
const head_start_seconds = 4

pub var readings: List<Reading> = []
pub var caption: Text? = none
pub var is_demo = true
pub var can_undo = false
pub var can_redo = false
pub var is_paused = false
pub var is_fast = false

// When the figures are next published, or none if a change has to show at once.
var next_reading: F64? = none

// A new class takes this back, and then gets a lab of its own at the next frame.
live has_lab = class_var(false)

// These wait for the next frame.
var commands: List<Command> = []

pub live is_backwashing = @readings.any(reading => reading.status == :backwashing)
live speed = if @is_paused { 0.0 } else if @is_fast { fast_speed } else { 1.0 }

pub fn send(command: Command) { @commands.push(command) }
pub fn toggle_pause() { @is_paused = not @is_paused }
pub fn toggle_fast() { @is_fast = not @is_fast }

// The lab is kept on the CPU, so it outlasts a lost GPU.
task play {
  var lab = Lab(designs: saved_tubes.designs()), scene: Scene? = none
  @has_lab.set(true)
  run(edit lab, head_start_seconds * ticks_per_second)

  var pace = Pace(await Window.next_frame())
  loop {
    now = await Window.next_frame()
    ticks = pace.ticks_for_frame(now, @speed)
    if not @has_lab.value { start_afresh(edit lab) }
    obey_commands(edit lab)
    run(edit lab, ticks)
    publish_if_due(lab, now)
    screen.draw(edit scene, lab, F64(ticks) / ticks_per_second)
  }
}

// Any commands that are waiting were meant for the old class's tubes.
fn start_afresh(edit lab: Lab) {
  (lab, @commands, @next_reading) = (Lab(), [], none)
  @has_lab.set(true)
}

// Only a person's designs are saved, or an idle tab's demo would replace them.
fn obey_commands(edit lab: Lab) {
  if @commands.is_empty() { return }
  before = lab.designs()
  for command in replace(edit @commands, []) { lab.obey(command) }
  saved_tubes.save_changes(before, lab.designs())
  @next_reading = none
}

fn run(edit lab: Lab, ticks: Int) {
  for _ in 0..ticks { tick(edit lab) }
}

fn tick(edit lab: Lab) {
  claim any Lab.tick(_) returned scores { saved_board.save_scores(scores) called }

  saved_board.save_scores(lab.tick())
}

fn publish_if_due(lab: Lab, now: F64) {
  if @next_reading is some(due) and now < due { return }
  @readings = Stand.all.map(stand => Reading.of(stand, lab.trial(stand)))
  @is_demo = lab.demo is not none
  (@can_undo, @can_redo) = (lab.history.can_undo(), lab.history.can_redo())
  @caption = inspecting.caption_for(lab)
  @next_reading = now + ms_between_readings
}
