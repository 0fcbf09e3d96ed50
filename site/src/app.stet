// The page.
import browser
import ./ui/session

view Page() {
  <main>
    <canvas
      role="img"
      aria-label="Muddy water runs through three glass tubes, whose layers trap its colored specks."
      on.mount={session.draw_on(element)}
    ></canvas>
    if session.has_gpu == false { <p>"This page needs WebGPU to show the filters."</p> }
  </main>
}
