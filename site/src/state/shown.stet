// What the page shows of the world.
import ../rules/calendar { Date }
import ../rules/report { SeasonReport }
import ../snapshot { Snapshot }
import ../world { World }

pub var snapshot: Snapshot? = none
var closed_season: Date? = none

// The latest season's report shows, unless it's the one that the visitor has closed.
pub live report: SeasonReport? = if @snapshot?.last_report is some(last)
    and @closed_season != last.date {
  last
} else {
  none
}

pub fn start_with(world: World) { (@snapshot, @closed_season) = (Snapshot.of(world), none) }

pub fn refresh(world: World) { @snapshot = Snapshot.of(world) }

pub fn close_report() { @closed_season = @report?.date }
