// The page's state, and the loop that moves and draws the world.
import browser
import gpu
import page
import shading { Vec2 }
import extra/gestures { Motion }
import widgets/toasts
import ./aim { RecentTouches, Touch, target_under }
import ./digging { NotOnLand, TooFar }
import ./guide { Guide }
import ./layout/area { Area }
import ./layout/arrangement { Room, arrange }
import ./rules/calendar { Date }
import ./rules/flyway { Refusal }
import ./rules/report { SeasonReport }
import ./rules/species { Species }
import ./scene/lens { Lens }
import ./scene/scene { Focus, Scene }
import ./snapshot { Snapshot }
import ./tags { Lettering, marker_area, piles_of, place_tags, tags_of }
import ./tools { Target, Tool, explain }
import ./world { World }

const longest_frame_seconds = 0.25

pub table Pace | hours_a_second: F64 {
  paused       | 0.0
  usual        | 7.0
  fast         | 21.0
}

pub var has_gpu: Bool? = none
pub var snapshot: Snapshot? = none
pub var lens = Lens {}
var room = Room { canvas: Area { x: 0, y: 0, width: 1280, height: 800 } }
var lettering = Lettering {}
pub var pace = Pace.usual
pub var has_droughts = true
pub var tool = Tool.drain
pub var followed: Species? = none
pub var pointed_at: Target? = none
var screen: HTMLCanvasElement? = none
var fresh_starts = 0

// The latest season's report shows, unless it's the one that the visitor has closed.
var closed_season: Date? = none

pub live report: SeasonReport? = if @snapshot?.last_report is some(last)
    and @closed_season != last.date {
  last
} else {
  none
}

live tags = if @snapshot is some(latest) { tags_of(latest, @followed, @lettering) } else { [] }

// The counts change every hour, but seldom need more room, so their places are worked out apart.
live marshes = if @snapshot is some(latest) { latest.flyway.marshes } else { [] }
live wishes = @tags.map(tag => tag.wish(marker_area(@marshes[tag.marsh], @lens), @lettering))
live beds = @marshes.filter(marsh => marsh.is_on_map()).map(marsh => marker_area(marsh, @lens))
live piles = if @snapshot is some(latest) { piles_of(latest, @lens) } else { [] }
live places = arrange(@wishes, @beds, @room, piles: @piles)
pub live placed_tags = place_tags(@tags, @places)

// Touches wait here for the next frame.
var touches: List<(Tool, Target)> = []
var recent_touches = RecentTouches()

// This counts the GPUs that have been lost, each of which took a scene with it.
var gpu_losses = 0

pub fn draw_on(canvas: HTMLCanvasElement) { @screen = canvas }

pub fn start_over() {
  (@touches, @pointed_at, @followed, @pace) = ([], none, none, :usual)
  @recent_touches = RecentTouches()
  @fresh_starts += 1
}

pub fn close_report() { @closed_season = @report?.date }

pub fn toggle_pace(chosen: Pace) {
  @pace = if @pace == chosen { :usual } else { chosen }
}

pub fn allow_droughts(is_allowed: Bool) { @has_droughts = is_allowed }

pub fn move_lens(motion: Motion) { @lens.follow(motion) }

pub fn bring_into_view(point: Vec2) { @lens.bring_into_view(point) }

pub fn choose(chosen: Tool) { @tool = chosen }

pub fn toggle_following(species: Species) {
  @followed = if @followed == species { none } else { species }
}

pub fn point_at(target: Target?) { @pointed_at = target }

pub fn point_at_pixel(x: F64, y: F64) {
  latest = @snapshot else return
  @pointed_at = target_under(x, y, @tool, @lens, @placed_tags, latest)
}

// `time` is the event's, in milliseconds.
pub fn touch_pixel(x: F64, y: F64, time: F64) {
  latest = @snapshot else return
  target = target_under(x, y, @tool, @lens, @placed_tags, latest)
  if @recent_touches.admit(Touch { tool: @tool, x, y, time, target }) { use_tool(target) }
}

pub fn use_tool(target: Target) {
  @pointed_at = target
  @touches.push((@tool, target))
}

// A browser may take its GPU away, as after a long sleep, and then have none for a while.
task find_gpu {
  loop {
    @has_gpu = await gpu.start()
    if @has_gpu == true {
      await gpu.lost()
      @has_gpu = none
      @gpu_losses += 1
    }

    await sleep(2s)
  }
}

// The world belongs to this task, and goes on whether or not there's a GPU to draw it.
task play {
  restart on @fresh_starts

  var world = World(), scene: Scene? = none, losses_seen = 0
  (@snapshot, @closed_season) = (Snapshot.of(world), none)
  var last_frame = await Window.next_frame()
  loop {
    now = await Window.next_frame()

    // A hidden tab gets no frames, so the gap is limited.
    seconds = min((now - last_frame) / 1000.0, longest_frame_seconds)
    last_frame = now
    update(edit world, seconds)
    if replace(edit losses_seen, @gpu_losses) != @gpu_losses { scene = none }
    draw(edit scene, world, F32(seconds))
  }
}

fn update(edit world: World, seconds: F64) {
  waiting = replace(edit @touches, [])
  for (used, target) in waiting { touch(edit world, used, target) }
  if not waiting.is_empty() { @pointed_at = @pointed_at?.on(world.migration.flyway) }
  world.has_droughts = @has_droughts
  has_new_count = world.advance(seconds * @pace.hours_a_second)
  if has_new_count or not waiting.is_empty() { @snapshot = Snapshot.of(world) }
}

fn touch(edit world: World, used: Tool, target: Target) {
  {
    if used.change(target, world.migration.flyway) is some(change) { world.apply(change) }
  } catch failure {
    toasts.show(match failure {
      Refusal(refusal) => explain(refusal)
      NotOnLand(_) => "A marsh has to be dug on land."
      TooFar(_) => "That's too far from the flyway."
    })
  }
}

fn draw(edit scene: Scene?, world: World, seconds: F32) {
  canvas = @screen else return
  fit_lens(canvas)
  fit_tags(canvas)
  if @has_gpu != true { return }
  if scene is none { scene = Scene(world) }
  if edit scene is some(ready) { ready.draw(canvas, world, focus_on(world), seconds) }
}

fn focus_on(world: World) -> Focus {
  guided = @followed else if @tool == :add { @snapshot?.cut_off().first() } else { none }
  Focus {
    lens: @lens,
    followed: @followed,
    guide: guided.map(species => Guide.of(species, world.migration)),
    pointer: @pointed_at.map(target => target.point(world.migration.flyway)),
  }
}

fn fit_lens(canvas: HTMLCanvasElement) {
  (width, height) = (F64(max(canvas.client_width, 1)), F64(max(canvas.client_height, 1)))
  if (width, height) != (@lens.width, @lens.height) { @lens = Lens { ..@lens, width, height } }
}

// The style sheet decides how large the tags' letters are, and where the panels lie.
fn fit_tags(canvas: HTMLCanvasElement) {
  font_size = window.get_computed_style(canvas).get_property_value("font-size")
  letters = Lettering {
    window: Window.size(),
    font_size: font_size.strip_suffix("px")?.to_float() else @lettering.font_size,
  }

  // A panel's edges can fall between pixels, so it gets a margin.
  origin = canvas.get_bounding_client_rect()
  panels = [".controls", ".board", ".season-report", ".zoomable-buttons"]
    .filter_map(selector => page.rect(selector))
    .map(box => Area.rounded(box.x - origin.x, box.y - origin.y, box.width, box.height).grown(2))

  space = Room { canvas: Area.rounded(0.0, 0.0, @lens.width, @lens.height), panels }
  if (letters, space) != (@lettering, @room) { (@lettering, @room) = (letters, space) }
}
