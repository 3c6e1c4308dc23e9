// The canvas, and the labels that lie over it.
import browser
import extra/gestures
import ../atlas/geography { point_of }
import ../exhibit
import ../report { MarshReport }
import ../scene/pools { radius_of }

pub view FlywayMap() {
  var pointers = gestures.Pointers.new()

  <div class="map tool-{exhibit.tool.name}" class.on-marsh={exhibit.pointed_at is some(:marsh(_))}>
    <canvas
      role="img"
      aria-label="A map of the Americas, with streams of birds between its wetlands"
      on.mount={exhibit.draw_on(element)}
      on.pointerdown={if event.button == 0 { @pointers.press(event) }}
      on.pointermove={if @pointers.move(event) is none { exhibit.point_at_pixel(event.x, event.y) }}
      on.pointerup={
        if @pointers.lift(event) {
          exhibit.point_at_pixel(event.x, event.y)
          exhibit.use_tool()
        }
      }
      on.pointercancel={@pointers.cancel(event)}
      on.pointerleave={if not event.touch { exhibit.point_at(none) }}
    ></canvas>
    if exhibit.report is some(report) {
      for marsh in report.marshes { <Marker report={marsh}/> }
    }
    if exhibit.has_gpu == false {
      <p class="no-gpu">"The map needs a browser that has WebGPU."</p>
    }
  </div>
}

// The button is for the keyboard. The pointer goes through it to the canvas.
view Marker(report: MarshReport) {
  marsh = report.marsh
  (x, y) = exhibit.lens.pixel_of(point_of(marsh.spot))
  width = 2 * (radius_of(marsh) + 70) / exhibit.lens.km_per_pixel()

  <div class="marker" style.left="{x}px" style.top="{y}px" style.width="{width}px">
    <button
      class="plain"
      aria-label={marsh.name}
      on.focus={exhibit.point_at(:marsh(report.id))}
      on.click={
        exhibit.point_at(:marsh(report.id))
        exhibit.use_tool()
      }
    ></button>
    <div class="tags">
      if not report.dependents.is_empty() { <span class="tag essential">{marsh.name}</span> }
      if report.birds.stranded > 0 {
        <span class="tag stranded">"{report.birds.stranded.with_commas()} stranded"</span>
      }
    </div>
  </div>
}
