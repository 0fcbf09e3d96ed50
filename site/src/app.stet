// The page. rules/ has the world, draw/ has its shaders, and ui/ has the controls round them.
import widgets/tooltips
import ./ui/card { Card }
import ./ui/controls { Controls }
import ./ui/inspecting { Instruments }
import ./ui/palette { Palette }
import ./ui/results { Chart, Scores }
import ./ui/session
import ./ui/stage { Stage }

view Page() {
  <main class="dark">
    <header class="top">
      <hgroup>
        <h1>"The Filter That Clogs"</h1>
        <p>"Paint layers that use their whole depth before the surface seals."</p>
      </hgroup>
      <Controls/>
    </header>
    <Stage/>
    <div class="cards">
      for reading in session.readings { <Card reading={reading}/> }
    </div>
    <aside>
      <Palette/>
      <Instruments/>
      <Chart/>
      <Scores/>
    </aside>
    <tooltips.Tooltips/>
  </main>
}
