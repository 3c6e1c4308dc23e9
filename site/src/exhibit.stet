// The page's state, and the loop that moves and draws the world.
import browser
import gpu
import ./report { Report }
import ./scene/lens { Lens }
import ./scene/scene { Scene }
import ./world { World }

const hours_a_second = 7.0
const longest_frame_seconds = 0.25

pub var has_gpu: Bool? = none
pub var report: Report? = none
pub var lens = Lens {}
var screen: HTMLCanvasElement? = none

// This counts the GPUs that have been lost, each of which took a scene with it.
var gpu_losses = 0

pub fn draw_on(canvas: HTMLCanvasElement) { @screen = canvas }

// A browser may take its GPU away, as after a long sleep, and then have none for a while.
task find_gpu {
  loop {
    @has_gpu = await gpu.start()
    if @has_gpu == true {
      await gpu.lost()
      @has_gpu = none
      @gpu_losses += 1
    }

    await sleep(2s)
  }
}

// The world belongs to this task, and goes on whether or not there's a GPU to draw it.
task play {
  var world = World(), scene: Scene? = none, losses_seen = 0
  @report = Report.of(world)
  var last_frame = await Window.next_frame()
  loop {
    now = await Window.next_frame()

    // A hidden tab gets no frames, so the gap is limited.
    seconds = min((now - last_frame) / 1000.0, longest_frame_seconds)
    last_frame = now
    update(edit world, seconds)
    if replace(edit losses_seen, @gpu_losses) != @gpu_losses { scene = none }
    draw(edit scene, world, F32(seconds))
  }
}

fn update(edit world: World, seconds: F64) {
  hour = world.migration.hours
  world.advance(seconds * hours_a_second)
  if world.migration.hours != hour { @report = Report.of(world) }
}

fn draw(edit scene: Scene?, world: World, seconds: F32) {
  canvas = @screen else return
  if @has_gpu != true { return }
  fit_lens(canvas)
  if scene is none { scene = Scene(world) }
  if edit scene is some(ready) { ready.draw(canvas, world, @lens, seconds) }
}

fn fit_lens(canvas: HTMLCanvasElement) {
  (width, height) = (F64(max(canvas.client_width, 1)), F64(max(canvas.client_height, 1)))
  if (width, height) != (@lens.width, @lens.height) { @lens = Lens { ..@lens, width, height } }
}
