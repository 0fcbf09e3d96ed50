// The canvas, and the words that are chalked on it.
import browser
import widgets/tabs
import ../draw/layout { whole }
import ../rules/grid
import ./inspecting
import ./keys
import ./painting
import ./reading { Reading }
import ./screen
import ./session

pub view Stage() {
  <tabs.Panel id="filters" class="stage">
    <canvas
      role="application"
      tabindex="0"
      aria-describedby="keys-hint"
      aria-label="Muddy water runs through three glass tubes, whose layers trap its colored specks."
      on.mount={screen.draw_on(element)}
      on.pointerdown={painting.press(event)}
      on.pointermove={painting.follow(event)}
      on.pointerup={painting.release(event)}
      on.pointercancel={painting.leave(event)}
      on.pointerleave={painting.leave(event)}
      on.keydown={keys.press(event)}
      on.keyup={if event.key == "Tab" { keys.show_cursor() }}
      on.blur={painting.point_at(none)}
    ></canvas>
    <div class="chalk">
      for reading in session.readings {
        <div class="share">
          <Chalk reading={reading}/>
          if not reading.is_fair and reading.status != :backwashing {
            <button
              class="primary small retest retest-{reading.stand.name}"
              data-tip="It was changed mid-trial, so this run won't be scored"
              on.click={session.send(:load(reading.stand, reading.design))}
            >
              "Test {reading.stand.letter} from clean"
            </button>
          }
        </div>
      }
    </div>
    <div class="notes">
      if session.caption is some(words) { <p class="caption">{words}</p> }
      <p id="keys-hint" class="keys-hint">
        "The arrow keys move, Enter paints, and Shift with an arrow draws a line."
      </p>
    </div>
    if screen.has_gpu == false {
      <p class="no-gpu alert">"This page needs WebGPU to show the filters."</p>
    }
  </tabs.Panel>
}

// The view box is fitted to its share of the canvas just as the camera is, so places are in cells.
view Chalk(reading: Reading) {
  <svg
    class="stand-{reading.stand.name}"
    viewBox="{whole.left} {whole.top} {whole.size().x} {whole.size().y}"
    preserveAspectRatio="xMidYMax meet"
  >
    <text class="amount clear-ml" x="6.2" y="43.6">"{reading.clear_ml} mL"</text>
    <text class="waste-ml" x="17.2" y="43.4">"{reading.waste_ml} mL"</text>
    <text x="6.5" y="49.9">"clear"</text>
    <text x="17.5" y="49.9">"rinse + cloudy"</text>
    <text class="rate" x="21.5" y="39.8">"{reading.ml_per_second.to_fixed(1)} mL/s"</text>
    <text x="2.8" y="39.8">"{reading.percent_used}% full"</text>
    if painting.spot?.stand == reading.stand and not inspecting.is_magnifying {
      <line x2={grid.columns} y1={grid.first_bed_row} y2={grid.first_bed_row}/>
      <text x="12" y={grid.first_bed_row - 1}>"Layers go below this line"</text>
    }
    for cell in painting.cells_under_brush(reading.stand) {
      <rect x={grid.column_of(cell)} y={grid.row_of(cell)} width="1" height="1" rx="0.2"/>
    }
    if painting.spot is some(spot) and spot.stand == reading.stand and spot.is_cursor {
      <circle id="cursor" class="cursor" cx={spot.at.x} cy={spot.at.y} r="0.8"/>
    }
  </svg>
}
