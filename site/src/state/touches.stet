// What's being pointed at, and the touches that wait for the next frame.
import widgets/toasts
import ../aim { RecentTouches, Touch, target_under }
import ../digging { NotOnLand, TooFar }
import ../rules/flyway { Refusal, most_protected }
import ../tools { Target, Tool }
import ../world { World }
import ./choices
import ./shown
import ./tag_layout

pub var pointed_at: Target? = none
var waiting: List<(Tool, Target)> = []
var recent = RecentTouches()

pub fn start_over() {
  (@pointed_at, @waiting, @recent) = (none, [], RecentTouches())
}

pub fn point_at(target: Target?) { @pointed_at = target }

pub fn point_at_pixel(x: F64, y: F64) {
  if aim_at(x, y) is some(target) { @pointed_at = target }
}

// `time` is the event's, in milliseconds.
pub fn touch_pixel(x: F64, y: F64, time: F64) {
  target = aim_at(x, y) else return
  if @recent.admit(Touch { tool: choices.tool, x, y, time, target }) { use_tool(target) }
}

// There's nothing to aim at until the world has been shown.
fn aim_at(x: F64, y: F64) -> Target? {
  latest = shown.snapshot else return none
  target_under(x, y, choices.tool, choices.lens, tag_layout.placed_tags, latest)
}

pub fn use_tool(target: Target) {
  @pointed_at = target
  @waiting.push((choices.tool, target))
}

// Returns whether any were waiting.
pub fn carry_out_all(edit world: World) -> Bool {
  due = replace(edit @waiting, [])
  if due.is_empty() { return false }
  for (tool, target) in due { carry_out(edit world, tool, target) }
  @pointed_at = @pointed_at?.on(world.migration.flyway)
  true
}

fn carry_out(edit world: World, tool: Tool, target: Target) {
  {
    if tool.change(target, world.migration.flyway) is some(change) { world.apply(change) }
  } catch failure {
    toasts.show(match failure {
      Refusal(refusal) => explain(refusal)
      NotOnLand(_) => "A marsh has to be dug on land."
      TooFar(_) => "That's too far from the flyway."
    })
  }
}

fn explain(refusal: Refusal) -> Text {
  match refusal {
    :too_close => "That's too close to another marsh."
    :map_full => "The map has no room for more marshes. Remove one of yours, or start over."
    :is_protected => "That marsh is protected."
    :is_refuge => "Breeding and wintering grounds are always protected."
    :is_dry => "Refill that marsh before you protect it."
    :no_protection_left => "Only {most_protected} marshes can be protected at once."
    :not_dug => "Only a marsh that you dug can be removed."
  }
}
