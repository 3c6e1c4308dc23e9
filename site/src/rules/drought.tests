import ./samples { chain }

// Only the middle marsh of the three can dry up.
data Trial { migration: Migration, drought: Drought = Drought {} }

fn Trial.pass_hours(edit self, hours: Int) {
  for _ in 0..hours {
    @migration.pass_hour()
    if @drought.pass_hour(@migration) is some(change) { @migration.apply(change) }
  }
}

fn Trial.is_wet(self) -> Bool { @migration.flyway.marshes[1].is_wet() }

fn threatened() -> Trial {
  var trial = Trial { migration: Migration(chain([0, 800, 1600]), 100) }
  while trial.drought.weather == :calm { trial.pass_hours(1) }
  trial
}

test "a drought gives four days' warning, and the rain comes a week later" {
  var trial = threatened()
  expect trial.migration.hours >= 14 * 24
  for (hours, is_wet) in [(95, true), (1, false), (167, false), (1, true)] {
    trial.pass_hours(hours)
    expect trial.is_wet() == is_wet
  }
}

test "a marsh that's protected in the last hour is spared" {
  var trial = threatened()
  trial.pass_hours(warning_hours - 1)
  trial.migration.apply(:protect(1))
  trial.pass_hours(1)
  expect trial.is_wet() and trial.drought.weather == :calm
}

test "the rain doesn't refill a marsh that a visitor drained" {
  var trial = threatened()
  trial.migration.apply(:drain(1))
  trial.pass_hours(1000)
  expect not trial.is_wet()
}
