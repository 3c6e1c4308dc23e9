// The flyway that visitors start with. The wetlands are real, but their sizes are made up.
import ../rules/flyway { Flyway, Grounds }
import ../rules/marsh { Marsh, MarshId, Places }
import ../rules/species { Species }
import ./geography { project, spot_at }

pub table Wetland | title: Str            | north: F32 | west: F32 | places: Places {
  yukon_delta     | "Yukon Delta"         | 61.6       | 163.5     | 2600
  banks_island    | "Banks Island"        | 72.8       | 122       | 2600
  southampton     | "Southampton Island"  | 64.5       | 84.3      | 2600
  old_crow        | "Old Crow Flats"      | 67.6       | 139.8     | 2600
  hay_zama        | "Hay-Zama Lakes"      | 58.8       | 119       | 2600
  panama          | "Bay of Panama"       | 9          | 79        | 2600
  laguna_madre    | "Laguna Madre"        | 24.8       | 97.9      | 2600
  bigi_pan        | "Bigi Pan"            | 5.7        | 56.8      | 2600
  cienaga_grande  | "Ciénaga Grande"      | 10.6       | 74.5      | 2600
  centla          | "Centla Marshes"      | 18.1       | 92.5      | 2600
  copper_river    | "Copper River Delta"  | 60.6       | 145       | 1300
  stikine         | "Stikine Delta"       | 56.7       | 132.2     | 900
  fraser          | "Fraser Delta"        | 49.2       | 122.7     | 1100
  klamath         | "Klamath Marshes"     | 42.2       | 121.7     | 700
  san_francisco   | "San Francisco Bay"   | 37.9       | 122       | 900
  salt_lake       | "Great Salt Lake"     | 41.2       | 112.3     | 1200
  colorado_delta  | "Colorado Delta"      | 32.2       | 114.9     | 600
  santa_maria     | "Bahía Santa María"   | 25.2       | 108       | 1000
  chapala         | "Lake Chapala"        | 20.3       | 103       | 700
  tehuantepec     | "Tehuantepec Lagoons" | 16.4       | 95.2      | 700
  fonseca         | "Gulf of Fonseca"     | 13.3       | 87.3      | 900
  ramparts        | "Ramparts Wetlands"   | 66         | 130       | 800
  mills_lake      | "Mills Lake"          | 61.5       | 118.4     | 1100
  peace_delta     | "Peace Delta"         | 58.5       | 111.8     | 1500
  beaverhill      | "Beaverhill Lake"     | 53.4       | 112.5     | 900
  saskatchewan    | "Saskatchewan Delta"  | 53.9       | 102       | 1200
  quill_lakes     | "Quill Lakes"         | 51.6       | 105       | 1100
  freezout        | "Freezout Lake"       | 47.7       | 112       | 500
  devils_lake     | "Devils Lake"         | 47.8       | 99.2      | 1100
  platte          | "Platte River"        | 41         | 99        | 330
  bosque          | "Bosque del Apache"   | 33.8       | 106.9     | 600
  salt_plains     | "Salt Plains"         | 36.7       | 98.2      | 800
  playas          | "Playa Lakes"         | 34.4       | 101.8     | 500
  caddo           | "Caddo Lake"          | 32.7       | 94.1      | 600
  aransas         | "Aransas"             | 28.5       | 97        | 1100
  tamiahua        | "Tamiahua Lagoon"     | 21.4       | 97.7      | 800
  thelon          | "Thelon Oasis"        | 64.3       | 102.5     | 700
  james_bay       | "James Bay"           | 51.2       | 80.8      | 1300
  mingan          | "Mingan Islands"      | 50.4       | 63.8      | 700
  horicon         | "Horicon Marsh"       | 43.5       | 88.9      | 700
  reelfoot        | "Reelfoot Lake"       | 36.4       | 89.4      | 600
  mobile          | "Mobile Delta"        | 30.9       | 87.9      | 700
  delaware        | "Delaware Bay"        | 39.5       | 75        | 900
  altamaha        | "Altamaha Delta"      | 31.4       | 81.6      | 700
  everglades      | "Everglades"          | 25.9       | 80.8      | 1300
  lagartos        | "Ría Lagartos"        | 21.2       | 88        | 600
  cauto           | "Cauto Delta"         | 20.6       | 76.8      | 800
  cabo_rojo       | "Cabo Rojo"           | 18.2       | 66.8      | 600
  orinoco         | "Orinoco Delta"       | 9          | 61.7      | 900
}

pub fn Wetland.id(self) -> MarshId { Int(self) }

// Where each species breeds, and where it winters.
table homes(species: Species) -> (Wetland, Wetland) {
  :sora      => (:hay_zama, :centla)
  :teal      => (:old_crow, :cienaga_grande)
  :sandpiper => (:yukon_delta, :panama)
  :goose     => (:banks_island, :laguna_madre)
  :knot      => (:southampton, :bigi_pan)
}

pub fn starting_flyway() -> Flyway {
  all_grounds = Species.all.map(species => {
    (breeding, wintering) = homes(species)
    Grounds { breeding: breeding.id(), wintering: wintering.id() }
  })

  marshes = Wetland.all.map(wetland => {
    is_home = all_grounds.any(
      grounds => wetland.id() == grounds.breeding or wetland.id() == grounds.wintering
    )
    Marsh {
      name: wetland.title,
      spot: spot_at(project(wetland.north, wetland.west)),
      places: wetland.places,
      status: if is_home { :refuge } else { :open },
    }
  })

  Flyway(marshes, all_grounds)
}
