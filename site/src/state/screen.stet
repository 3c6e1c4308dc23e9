// The canvas, and the GPU that draws on it.
import browser
import gpu
import ../guide { Guide }
import ../scene/scene { Focus, Scene }
import ../world { World }
import ./choices
import ./shown
import ./tag_layout
import ./touches

pub var has_gpu: Bool? = none
var canvas: HTMLCanvasElement? = none

// This counts the GPUs that have been lost, each of which took a scene with it.
var gpu_losses = 0

pub fn draw_on(element: HTMLCanvasElement) { @canvas = element }

// A browser may take its GPU away, as after a long sleep, and then have none for a while.
task find_gpu {
  loop {
    @has_gpu = await gpu.start()
    if @has_gpu == true {
      await gpu.lost()
      @has_gpu = none
      @gpu_losses += 1
    }

    await sleep(2s)
  }
}

// One world's scene, which is made again for each new GPU.
pub type Picture { scene: Scene? = none, losses_seen: Int = 0 }

pub fn Picture.new() -> Picture { Picture {} }

// The lens and the tags fit the canvas even if there's no GPU.
pub fn draw(edit picture: Picture, world: World, seconds: F32) {
  if replace(edit picture.losses_seen, @gpu_losses) != @gpu_losses { picture.scene = none }
  element = @canvas else return
  choices.fit_lens(F64(max(element.client_width, 1)), F64(max(element.client_height, 1)))
  tag_layout.measure(element)
  if @has_gpu != true { return }
  if picture.scene is none { picture.scene = Scene(world) }
  if edit picture.scene is some(scene) { scene.draw(element, world, focus_on(world), seconds) }
}

fn focus_on(world: World) -> Focus {
  guided = choices.followed
    else if choices.tool == :add { shown.snapshot?.cut_off().first() } else { none }
  Focus {
    lens: choices.lens,
    followed: choices.followed,
    guide: guided.map(species => Guide.of(species, world.migration)),
    pointer: touches.pointed_at.map(target => target.point(world.migration.flyway)),
  }
}
