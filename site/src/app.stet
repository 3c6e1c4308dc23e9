import browser
import ./exhibit

view Page() {
  <main>
    <canvas
      role="img"
      aria-label="A map of the Americas"
      on.mount={exhibit.draw_on(element)}
    ></canvas>
    if exhibit.has_gpu == false { <p>"The map needs a browser that has WebGPU."</p> }
  </main>
}
