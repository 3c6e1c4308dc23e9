// Now and then a drought threatens a marsh, and dries it for a week unless somebody protects it.
import random
import ./flyway { Change }
import ./marsh { MarshId }
import ./migration { Migration }

pub const calm_hours = 14 * 24
pub const warning_hours = 4 * 24
pub const dry_hours = 7 * 24

pub type Weather = calm | looming(MarshId) | parched(MarshId)

pub data Drought { weather: Weather = :calm, hours_left: Int = calm_hours }

pub fn Drought.days_left(self) -> Text { @hours_left.ceil_div(24).with_noun("day", "days") }

// How long it will be until the rain, if nobody steps in.
pub spec fn Drought.hours_to_rain(self) -> Int {
  match @weather {
    :calm => 0
    :looming(_) => max(@hours_left, 1) + dry_hours
    :parched(_) => max(@hours_left, 1)
  }
}

// Returns the change that the weather makes in this hour, which the flyway never refuses.
pub fn Drought.pass_hour(edit self, migration: Migration) -> Change? {
  // A marsh only dries after a warning, and never while it's protected.
  claim if result is some(:drain(id)) {
    old @weather == :looming(id) and migration.flyway.marshes[id].status == :open
  }

  marshes = migration.flyway.marshes
  @hours_left = max(@hours_left - 1, 0)
  match @weather {
    // A visitor has got there first.
    :looming(id) if marshes[id].status != :open => self = Drought {}
    :parched(id) if marshes[id].is_wet() => self = Drought {}
    _ if @hours_left > 0 => {}
    :calm => if busy_marsh(migration) is some(id) {
      self = Drought { weather: :looming(id), hours_left: warning_hours }
    }
    :looming(id) => {
      self = Drought { weather: :parched(id), hours_left: dry_hours }
      return :drain(id)
    }
    :parched(_) => return @end()
  }

  none
}

// A visitor can end a drought by refilling its marsh, and a warning too by removing it. That can't
// wait for the hour, since by then the marsh may have been drained again, or its id reused.
pub fn Drought.notice(edit self, change: Change) {
  is_over = match (change, @weather) {
    (:refill(id), :parched(at)) | (:remove(id), :looming(at) | :parched(at)) => id == at
    else => false
  }

  if is_over { self = Drought {} }
}

// Brings the rain, which only refills a marsh that the drought dried.
pub fn Drought.end(edit self) -> Change? {
  if replace(edit self, Drought {}).weather is :parched(id) { :refill(id) } else { none }
}

// Choosing a bird's marsh makes a drought strike where it will be felt.
fn busy_marsh(migration: Migration) -> MarshId? {
  if migration.birds.is_empty() { return none }
  var dice = random.new(u64(migration.hours))
  id = migration.birds[dice.below(migration.birds.size)].marsh
  if migration.flyway.marshes[id].status == :open { id } else { none }
}
