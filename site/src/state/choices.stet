// What the visitor has chosen.
import shading { Vec2 }
import extra/gestures { Motion }
import ../rules/species { Species }
import ../scene/lens { Lens }
import ../tools { Tool }

pub table Pace | hours_a_second: F64 {
  paused       | 0.0
  usual        | 7.0
  fast         | 21.0
}

pub var pace = Pace.usual
pub var has_droughts = true
pub var tool = Tool.drain
pub var followed: Species? = none
pub var lens = Lens {}

// The zoom, the tool and the Droughts switch stay as they are.
pub fn start_over() { (@followed, @pace) = (none, :usual) }

pub fn toggle_pace(chosen: Pace) {
  @pace = if @pace == chosen { :usual } else { chosen }
}

pub fn allow_droughts(is_allowed: Bool) { @has_droughts = is_allowed }

pub fn choose(chosen: Tool) { @tool = chosen }

pub fn toggle_following(species: Species) {
  @followed = if @followed == species { none } else { species }
}

pub fn move_lens(motion: Motion) { @lens.follow(motion) }

pub fn bring_into_view(point: Vec2) { @lens.bring_into_view(point) }

pub fn fit_lens(width: F64, height: F64) {
  if (width, height) != (@lens.width, @lens.height) { @lens = Lens { ..@lens, width, height } }
}
