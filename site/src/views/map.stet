// The canvas, and the labels that lie over it.
import browser
import icons { Icon }
import shading { vec2 }
import extra/gestures { Motion }
import extra/zoomable/buttons { Buttons }
import ../atlas/geography { point_of }
import ../bounds { clamp_to_bounds }
import ../layout/area { Area }
import ../rules/marsh { Marsh, MarshId }
import ../scene/lens { most_zoom }
import ../snapshot { Snapshot }
import ../state/choices
import ../state/screen
import ../state/shown
import ../state/tag_layout
import ../state/touches
import ../tags { PlacedTag, marker_width }

pub view FlywayMap() {
  var pointers = gestures.Pointers.new()

  <div class="map tool-{choices.tool.name}" class.on-marsh={touches.pointed_at is some(:marsh(_))}>
    <canvas
      role="img"
      aria-label="A map of the Americas, with streams of birds between its wetlands"
      on.mount={screen.draw_on(element)}
      on.pointerdown={if event.button == 0 { @pointers.press(event) }}
      on.pointermove={match @pointers.move(event) {
        some(motion) => choices.move_lens(motion)
        none => touches.point_at_pixel(event.x, event.y)
      }}
      on.pointerup={
        if @pointers.lift(event) { touches.touch_pixel(event.x, event.y, event.time_stamp) }
      }
      on.pointercancel={@pointers.cancel(event)}
      on.pointerleave={if not event.touch { touches.point_at(none) }}
      on.wheel.prevent={choices.move_lens(gestures.wheel(event, always_zooms: true))}
    ></canvas>
    <Buttons
      can_zoom_in={choices.lens.zoom.scale < most_zoom}
      can_zoom_out={choices.lens.zoom.scale > 1.0}
      on.zoom={choices.move_lens(Motion {
        x: choices.lens.width / 2.0,
        y: choices.lens.height / 2.0,
        scale: value,
      })}
    />
    <Crosshair/>
    if shown.snapshot is some(snapshot) {
      <Markers snapshot={snapshot}/>
    }
    if screen.has_gpu == false {
      <p class="no-gpu">"The map needs a browser that has WebGPU."</p>
    }
  </div>
}

const step_pixels = 10

// The keyboard's pointer, which only shows while it has the focus.
view Crosshair() {
  var point = bounds.middle

  fn aim(across: F32 = 0, down: F32 = 0) {
    @point =
      clamp_to_bounds(@point + vec2(across, down) * (choices.lens.km_per_pixel() * step_pixels))
    choices.bring_into_view(@point)
    (x, y) = choices.lens.pixel_of(@point)
    touches.point_at_pixel(x, y)
  }

  (left, top) = choices.lens.pixel_of(@point)

  <button
    class="plain crosshair"
    aria-label="Crosshair, moved by the arrow keys"
    style.left="{left}px"
    style.top="{top}px"
    on.focus={aim()}
    on.keydown.left.prevent={aim(across: -1)}
    on.keydown.right.prevent={aim(across: 1)}
    on.keydown.up.prevent={aim(down: -1)}
    on.keydown.down.prevent={aim(down: 1)}
    on.click={
      aim()
      (x, y) = choices.lens.pixel_of(@point)
      touches.touch_pixel(x, y, event.time_stamp)
    }
  >
    <Icon name={icons.crosshair}/>
  </button>
}

view Markers(snapshot: Snapshot) {
  live by_marsh = sort_out(tag_layout.placed_tags, snapshot.marshes.size)

  for row in snapshot.marshes {
    <Marker
      id={row.id}
      marsh={row.marsh}
      is_threatened={snapshot.threatened() == row.id}
      tags={@by_marsh[row.id]}
    />
  }
}

// Each marsh's tags, in the order that they're read out, which has its name first.
fn sort_out(tags: [PlacedTag], marsh_count: Size) -> List<List<PlacedTag>> {
  var by_marsh = List.filled(marsh_count, List<PlacedTag>())
  for placed in reverse tags { by_marsh[placed.tag.marsh].push(placed) }
  by_marsh
}

// The button is for the keyboard. The pointer goes through it to the canvas. A removed marsh has no
// button, but has a count while birds are stranded there.
view Marker(id: MarshId, marsh: Marsh, is_threatened: Bool, tags: List<PlacedTag>) {
  (x, y) = choices.lens.pixel_of(point_of(marsh.spot))
  width = marker_width(marsh, choices.lens)

  if marsh.is_on_map() {
    <div
      class="marker"
      class.threatened={is_threatened}
      style.left="{x}px"
      style.top="{y}px"
      style.width="{width}px"
    >
      <button
        class="plain"
        aria-label={marsh.name}
        on.focus={
          choices.bring_into_view(point_of(marsh.spot))
          touches.point_at(:marsh(id))
        }
        on.click={touches.use_tool(:marsh(id))}
      ></button>
    </div>
  }
  <div class="tags">
    for placed in tags key placed.tag.kind {
      (tag, place) = (placed.tag, placed.place)
      if not tag.kind.is_name {
        <Leader x={x} y={y} radius={F64(width) / 2.0} place={place}/>
      }
      <span
        class="tag {tag.kind.name}"
        style.left="{place.x}px"
        style.top="{place.y}px"
        style.width="{place.width}px"
        style.height="{place.height}px"
      >
        {tag.text}
      </span>
    }
  </div>
}

// A line from a marsh to a tag that has had to stand off from it.
view Leader(x: F64, y: F64, radius: F64, place: Area) {
  across = x.clamp(F64(place.x), F64(place.right())) - x
  down = y.clamp(F64(place.y), F64(place.bottom())) - y
  length = (across * across + down * down).sqrt()

  if length > radius + 3.0 {
    <span
      class="leader"
      style.left="{x}px"
      style.top="{y}px"
      style.width="{length}px"
      style.rotate="{down.atan2(across)}rad"
    ></span>
  }
}
