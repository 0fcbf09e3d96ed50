// The page. rules/ has the world, draw/ has its shaders, and ui/ has the controls round them.
import widgets/dialog
import widgets/tabs
import widgets/tooltips
import ./rules/lab { Stand }
import ./ui/card { Card }
import ./ui/controls { Controls }
import ./ui/inspecting { Instruments }
import ./ui/keys
import ./ui/palette { Palette }
import ./ui/ranking { BoardButton, BoardIfOpen }
import ./ui/results { Chart, Scores }
import ./ui/saving
import ./ui/session
import ./ui/stage { Stage }

// The class's work is only erased once someone has agreed to that.
claim before saving.erase() { dialog.confirm returned true }

view Page() {
  // A phone only has room for one filter at a time.
  <main class="dark showing-{keys.stand.name}">
    <header class="top">
      <hgroup>
        <h1>"The Filter That Clogs"</h1>
        <p>"Paint layers that use their whole depth before the surface seals."</p>
      </hgroup>
      <BoardButton/>
      <Controls/>
    </header>
    <tabs.Tabs
      id="filters"
      class="filter-tabs"
      aria-label="Filter to show"
      items={Stand.all}
      selected={keys.stand}
      on.select={keys.show(value)}
    >
      view label(stand) { "Show {stand.letter}" }
    </tabs.Tabs>
    <Stage/>
    <div class="cards">
      for reading in session.readings { <Card reading={reading}/> }
    </div>
    <aside>
      <Palette/>
      <Instruments/>
      <Chart/>
      <Scores/>
    </aside>
    <BoardIfOpen/>
    <tooltips.Tooltips/>
    <dialog.ConfirmDialog/>
  </main>
}
