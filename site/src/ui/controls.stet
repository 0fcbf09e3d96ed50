// The buttons that work the valves and the clock.
import icons { Icon }
import ./session

pub view Controls() {
  <div class="controls">
    <div class="segmented" role="group" aria-label="Direction of flow">
      <button
        aria-pressed={not session.is_backwashing}
        on.click={session.send(:set_valve(:forward))}
      >
        <Icon name={icons.arrow_down}/>"Pour"
      </button>
      <button
        aria-pressed={session.is_backwashing}
        data-tip="Reverse the flow, to lift out the dirt"
        on.click={session.send(:set_valve(:reversed))}
      >
        <Icon name={icons.arrow_up}/>"Backwash"
      </button>
    </div>
    <button
      class="primary"
      data-tip="Start over with clean layers and full tanks"
      on.click={session.send(:start_over)}
    >
      <Icon name={icons.rotate_ccw}/>"New trial"
    </button>
    <button
      class="ghost icon"
      aria-label="Pause"
      data-tip="Pause"
      aria-pressed={session.is_paused}
      on.click={session.toggle_pause()}
    >
      <Icon name={icons.pause}/>
    </button>
    <button
      class="ghost icon"
      aria-label="Fast forward"
      data-tip="Fast forward"
      aria-pressed={session.is_fast}
      on.click={session.toggle_fast()}
    >
      <Icon name={icons.fast_forward}/>
    </button>
    <button
      class="ghost icon"
      aria-label="Run by itself"
      data-tip="Run by itself"
      aria-pressed={session.is_demo}
      on.click={session.send(:toggle_demo)}
    >
      <Icon name={icons.repeat}/>
    </button>
  </div>
}
