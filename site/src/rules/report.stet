// The season's report: how it turned out, beside how it would have without the visitor.
import ./calendar { Date }
import ./census { Census, Tally, has_arrived }
import ./migration { Migration }
import ./species { Species }

// A species has to differ by this many birds to be worth a mention.
const least_notable = 1000

// `untouched` is how many arrived on the untouched flyway. The others are the visitor's birds.
pub data Score { arrived: Int, untouched: Int, stranded: Int }

fn Score.of(visited: Tally, untouched: Tally) -> Score {
  Score { arrived: visited.arrived, untouched: untouched.arrived, stranded: visited.stranded }
}

pub fn Score.difference(self) -> Int { @arrived - @untouched }

// `is_touched` is whether the visitor has ever changed a marsh or dug one.
pub data SeasonReport { date: Date, all: Score, by_species: List<Score>, is_touched: Bool }
  where by_species.size == Species.all.size

// Every count is exact, and both flyways are at the report's hour.
pub spec fn SeasonReport.is_of(self, visited: Migration, untouched: Migration) -> Bool {
  season = @date.heading
  @date == visited.date()
    and untouched.hours == visited.hours
    and @all.arrived == visited.birds.count(bird => has_arrived(bird, visited.flyway, season))
    and @all.untouched == untouched.birds.count(bird => has_arrived(bird, untouched.flyway, season))
    and @all.stranded == visited.birds.count(bird => bird.activity is :stranded)
    and every index, score in @by_species {
      score.arrived == visited.birds.count(
        bird => has_arrived(bird, visited.flyway, season) and Int(bird.species) == index
      )
        and score.untouched == untouched.birds.count(
          bird => has_arrived(bird, untouched.flyway, season) and Int(bird.species) == index
        )
        and score.stranded
          == visited.birds.count(bird => bird.activity is :stranded and Int(bird.species) == index)
    }
}

pub fn SeasonReport.of(visited: Migration, untouched: Migration, is_touched: Bool) -> SeasonReport {
  proved require untouched.hours == visited.hours
  claim result.is_of(visited, untouched) and result.is_touched == is_touched

  (ours, theirs) = (Census.of(visited), Census.of(untouched))
  SeasonReport {
    date: visited.date(),
    all: Score.of(ours.all, theirs.all),
    by_species: List.filled_by(
      Species.all.size,
      index => Score.of(ours.by_species[index], theirs.by_species[index]),
    ),
    is_touched,
  }
}

pub fn SeasonReport.score(self, species: Species) -> Score { @by_species[Int(species)] }

spec fn SeasonReport.gap(self, species: Species) -> Int {
  score = @by_species[Int(species)]
  max(score.arrived - score.untouched, score.untouched - score.arrived)
}

// The species that differ by 1,000 or more either way. The largest difference comes first, and ties
// are in the table's order.
pub fn SeasonReport.notable(self) -> List<Species> {
  claim every species: Species { result.has(species) == (@gap(species) >= 1000) }
  claim every at in 1..result.size {
    (first, second) = (result[at - 1], result[at])
    @gap(first) > @gap(second) or (@gap(first) == @gap(second) and Int(first) < Int(second))
  }

  Species.all
    .filter(species => @score(species).difference().abs() >= least_notable)
    .sorted_by(species => -@score(species).difference().abs())
}
