// The loop that moves and draws the world. The rest of the page's state is in state/.
import browser
import ./state/choices
import ./state/screen { Picture }
import ./state/shown
import ./state/touches
import ./world { World }

const longest_frame_seconds = 0.25

var fresh_starts = 0

pub fn start_over() {
  choices.start_over()
  touches.start_over()
  @fresh_starts += 1
}

// The world belongs to this task, and goes on whether or not there's a GPU to draw it.
task play {
  restart on @fresh_starts

  var world = World(), picture = Picture()
  shown.start_with(world)
  var last_frame = await Window.next_frame()
  loop {
    now = await Window.next_frame()

    // A hidden tab gets no frames, so the gap is limited.
    seconds = min((now - last_frame) / 1000.0, longest_frame_seconds)
    last_frame = now
    update(edit world, seconds)
    screen.draw(edit picture, world, F32(seconds))
  }
}

fn update(edit world: World, seconds: F64) {
  was_touched = touches.carry_out_all(edit world)
  world.has_droughts = choices.has_droughts
  has_new_count = world.advance(seconds * choices.pace.hours_a_second)
  if has_new_count or was_touched { shown.refresh(world) }
}
