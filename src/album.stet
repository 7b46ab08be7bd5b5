// A finished album: its pictures, their alternates and the requests that it leaves unmet.
import ./alternates { Alternate }
import ./gains { StarWeight }
import ./selection { Picture }
import ./unmet { Unmet }
import ./wedding { Wedding }

pub data Album { pictures: List<Picture>, alternates: List<Alternate>, unmet: List<Unmet> }

pub fn Album.new(wedding: Wedding, star_weight: StarWeight, alternates_each: Size) -> Album {
  chosen = selection.select(wedding, star_weight)
  Album {
    pictures: chosen.pictures,
    alternates: alternates.find(wedding, chosen, alternates_each),
    unmet: unmet.find(wedding, chosen.pictures),
  }
}
