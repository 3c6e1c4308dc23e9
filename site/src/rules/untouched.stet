// What would have happened without the visitor: the same birds, on the first map, in their weather.
import ./drought { Drought, Weather, dry_hours, warning_hours }
import ./marsh { Marsh, MarshId }
import ./migration { Migration }

// What an hour has brought to the visitor's flyway.
pub type News = nothing | warning(MarshId) | droughts_off

// This goes by the visitor's weather before the hour and after it.
pub table News.of(has_droughts: Bool, before: Weather, after: Weather) -> News {
  false | _     | _            => :droughts_off
  true  | :calm | :looming(id) => :warning(id)
  true  | _     | _            => :nothing
}

// It can put off an hour until there's time for it, and `put_off` then has that hour's news.
pub type Untouched {
  pub readonly migration: Migration,
  pub readonly drought: Drought,
  pub readonly put_off: News? = none,
}
  claim is_dry_only_by(@drought.weather, @migration.flyway.marshes)
  claim every marsh in @migration.flyway.marshes { marsh.status != :protected }
  claim are_all_original(@migration.flyway.marshes)
  // No drought is cut short by the next.
  claim if @put_off is some(:warning(_)) { @drought.weather == :calm }

// A marsh is dry just while a drought has it.
pub spec fn is_dry_only_by(weather: Weather, marshes: [Marsh]) -> Bool {
  (if weather is :parched(id) { id < marshes.size }) and every id: MarshId {
    if id < marshes.size {
      (marshes[id].status == :drained) == (weather == :parched(id))
    }
  }
}

// No marsh has been dug or removed.
pub spec fn are_all_original(marshes: [Marsh]) -> Bool {
  every marsh in marshes { marsh.history == :original }
}

// It begins as a copy of a flyway on which the visitor has done no more than protect.
pub fn Untouched.new(take migration: Migration, drought: Drought) -> Untouched {
  proved require is_dry_only_by(drought.weather, migration.flyway.marshes)
  proved require are_all_original(migration.flyway.marshes)
  claim identical(result.migration.birds, migration.birds) and result.drought == drought
  claim result.migration.hours == migration.hours and result.put_off is none
  claim result.migration.flyway.marshes.size == migration.flyway.marshes.size

  var unprotected = migration
  for id in 0..unprotected.flyway.marshes.size {
    unprotected.apply(:unprotect(id)) catch _ { panic("protection can always be lifted") }
  }

  Untouched { migration: unprotected, drought }
}

// The hour that it will be at, once it has caught up.
pub spec fn Untouched.hours(self) -> Int {
  @migration.hours + (if @put_off is none { 0 } else { 1 })
}

// That's once it has caught up, too.
pub spec fn Untouched.hours_to_rain(self) -> Int {
  match @put_off {
    none => @drought.hours_to_rain()
    some(:nothing) => max(@drought.hours_to_rain() - 1, 0)
    some(:warning(_)) => warning_hours + dry_hours
    some(:droughts_off) => 0
  }
}

pub fn Untouched.put_off_hour(edit self, news: News) {
  proved require @put_off is none and if news is :warning(_) { @drought.weather == :calm }

  @put_off = news
}

// A drought that has been announced runs its course here, and none begins by itself.
pub fn Untouched.catch_up(edit self) {
  claim @put_off is none and @hours() == old @hours()
  claim @hours_to_rain() <= old @hours_to_rain()
  claim @migration.flyway.marshes.size == old @migration.flyway.marshes.size

  news = @put_off.take() else return
  @migration.pass_hour()
  due = match news {
    :droughts_off => @drought.end()
    :warning(id) if id < @migration.flyway.marshes.size => {
      @drought = Drought { weather: :looming(id), hours_left: warning_hours }
      none
    }
    _ if @drought.weather == :calm => none
    else => @drought.pass_hour(@migration)
  }

  if due is some(change) {
    @migration.apply(change) catch _ { panic("nothing is protected here") }
  }
}
