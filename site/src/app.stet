// The page: a map, with a panel on each side of it.
import browser
import ./exhibit
import ./views/scoreboard { Scoreboard }

view Page() {
  <main class="dark">
    <div class="map">
      <canvas
        role="img"
        aria-label="A map of the Americas"
        on.mount={exhibit.draw_on(element)}
      ></canvas>
      if exhibit.has_gpu == false {
        <p class="no-gpu">"The map needs a browser that has WebGPU."</p>
      }
    </div>
    <section class="controls">
      <h1>"Stepping Stones South"</h1>
      <p class="muted">"A bird can only fly as far as its last meal will carry it."</p>
    </section>
    if exhibit.report is some(report) {
      <section class="board">
        <header><h2>{report.date.text()}</h2></header>
        <Scoreboard report={report}/>
      </section>
    }
  </main>
}
