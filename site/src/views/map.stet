// The canvas, and the labels that lie over it.
import browser
import icons { Icon }
import shading { vec2 }
import extra/gestures { Motion }
import extra/zoomable/buttons { Buttons }
import ../atlas/geography { point_of }
import ../exhibit
import ../report { MarshReport }
import ../rules/drought { Drought }
import ../scene/lens { flyway_middle, most_zoom, within_flyway }
import ../scene/pools { radius_of }

pub view FlywayMap() {
  var pointers = gestures.Pointers.new()

  <div class="map tool-{exhibit.tool.name}" class.on-marsh={exhibit.pointed_at is some(:marsh(_))}>
    <canvas
      role="img"
      aria-label="A map of the Americas, with streams of birds between its wetlands"
      on.mount={exhibit.draw_on(element)}
      on.pointerdown={if event.button == 0 { @pointers.press(event) }}
      on.pointermove={match @pointers.move(event) {
        some(motion) => exhibit.move_lens(motion)
        none => exhibit.point_at_pixel(event.x, event.y)
      }}
      on.pointerup={
        if @pointers.lift(event) {
          exhibit.point_at_pixel(event.x, event.y)
          exhibit.use_tool()
        }
      }
      on.pointercancel={@pointers.cancel(event)}
      on.pointerleave={if not event.touch { exhibit.point_at(none) }}
      on.wheel.prevent={exhibit.move_lens(gestures.wheel(event, always_zooms: true))}
    ></canvas>
    <Buttons
      can_zoom_in={exhibit.lens.zoom.scale < most_zoom}
      can_zoom_out={exhibit.lens.zoom.scale > 1.0}
      on.zoom={exhibit.move_lens(Motion {
        x: exhibit.lens.width / 2.0,
        y: exhibit.lens.height / 2.0,
        scale: value,
      })}
    />
    <Crosshair/>
    if exhibit.report is some(report) {
      for marsh in report.marshes { <Marker report={marsh} drought={report.drought}/> }
    }
    if exhibit.has_gpu == false {
      <p class="no-gpu">"The map needs a browser that has WebGPU."</p>
    }
  </div>
}

const step_pixels = 10

// The keyboard's pointer, which only shows while it has the focus.
view Crosshair() {
  var point = flyway_middle

  fn aim(across: F32 = 0, down: F32 = 0) {
    @point =
      within_flyway(@point + vec2(across, down) * (exhibit.lens.km_per_pixel() * step_pixels))
    exhibit.bring_into_view(@point)
    (x, y) = exhibit.lens.pixel_of(@point)
    exhibit.point_at_pixel(x, y)
  }

  (left, top) = exhibit.lens.pixel_of(@point)

  <button
    class="plain crosshair"
    aria-label="Crosshair, moved by the arrow keys"
    style.left="{left}px"
    style.top="{top}px"
    on.focus={aim()}
    on.keydown.left.prevent={aim(across: -1)}
    on.keydown.right.prevent={aim(across: 1)}
    on.keydown.up.prevent={aim(down: -1)}
    on.keydown.down.prevent={aim(down: 1)}
    on.click={
      aim()
      exhibit.use_tool()
    }
  >
    <Icon name={icons.crosshair}/>
  </button>
}

// The button is for the keyboard. The pointer goes through it to the canvas.
view Marker(report: MarshReport, drought: Drought) {
  marsh = report.marsh
  (x, y) = exhibit.lens.pixel_of(point_of(marsh.spot))
  width = 2 * (radius_of(marsh) + 70) / exhibit.lens.km_per_pixel()

  is_threatened = drought.weather == :looming(report.id) and marsh.status == :open

  <div
    class="marker"
    class.threatened={is_threatened}
    style.left="{x}px"
    style.top="{y}px"
    style.width="{width}px"
  >
    <button
      class="plain"
      aria-label={marsh.name}
      on.focus={
        exhibit.bring_into_view(point_of(marsh.spot))
        exhibit.point_at(:marsh(report.id))
      }
      on.click={
        exhibit.point_at(:marsh(report.id))
        exhibit.use_tool()
      }
    ></button>
    <div class="tags">
      if not report.dependents.is_empty() { <span class="tag essential">{marsh.name}</span> }
      if is_threatened {
        <span class="tag weather">"Drought in {drought.days_left()}"</span>
      }
      if drought.weather == :parched(report.id) and not marsh.is_wet() {
        <span class="tag weather">"Rain in {drought.days_left()}"</span>
      }
      if report.birds.stranded > 0 {
        <span class="tag stranded">
          "{report.birds.stranded.with_commas()}"<span class="wide-only">" stranded"</span>
        </span>
      }
    </div>
  </div>
}
