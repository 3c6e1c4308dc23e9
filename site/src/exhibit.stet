// The page's state, and the loop that moves and draws the world.
import browser
import gpu
import ./scene/lens { Lens }
import ./scene/scene { Scene }
import ./world { World }

const hours_a_second = 7.0
const longest_frame_seconds = 0.25

pub var has_gpu: Bool? = none
pub var lens = Lens {}
var screen: HTMLCanvasElement? = none

pub fn draw_on(canvas: HTMLCanvasElement) { @screen = canvas }

// A browser may take its GPU away, as after a long sleep, and then have none for a while.
task find_gpu {
  loop {
    @has_gpu = await gpu.start()
    if @has_gpu == true {
      await gpu.lost()
      @has_gpu = none
    }

    await sleep(2s)
  }
}

task play {
  run while @has_gpu == true and @screen is some(canvas)

  var world = World(), scene = Scene(world)
  var last_frame = await Window.next_frame()
  loop {
    now = await Window.next_frame()

    // A hidden tab gets no frames, so the gap is limited.
    seconds = min((now - last_frame) / 1000.0, longest_frame_seconds)
    last_frame = now
    world.advance(seconds * hours_a_second)
    fit_lens(canvas)
    scene.draw(canvas, world, @lens, F32(seconds))
  }
}

fn fit_lens(canvas: HTMLCanvasElement) {
  (width, height) = (F64(max(canvas.client_width, 1)), F64(max(canvas.client_height, 1)))
  if (width, height) != (@lens.width, @lens.height) { @lens = Lens { ..@lens, width, height } }
}
