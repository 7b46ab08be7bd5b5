// What the couple asked for, and the JSON file that says it.
import json { Json }
import ./clock
import ./frames { BadInput, guest_key }

// A chapter lasts until the next one starts.
pub data Chapter { name: Text, starts: Moment, pictures: Size }

pub data Plan {
  chapters: List<Chapter>,  // These are in time order.
  favorites: Set<Text> = Set(),
  rejections: Set<Text> = Set(),
  guests: Map<Text, Text> = Map(),  // The names of those who should be seen, by their `guest_key`.
}

data ChapterEntry { name: Text, starts: Text, pictures: Size }

data PlanFile {
  chapters: List<ChapterEntry>,
  favorites: List<Text> = [],
  rejections: List<Text> = [],
  guests: List<Text> = [],
}

PlanFile is Json

spec fn is_in_order(chapters: [Chapter]) -> Bool {
  every at in 1..chapters.size { chapters[at - 1].starts < chapters[at].starts }
}

pub fn parse(text: Str) -> Plan {
  claim if succeeds { is_in_order(result.chapters) }

  // It has every favorite and rejection that the file lists, and each chapter's limit.
  claim if succeeds {
    json.decode_strict<PlanFile>(text) returns file
      and every id: Text {
        result.favorites.has(id) == file.favorites.has(id)
          and result.rejections.has(id) == file.rejections.has(id)
      }
      and result.chapters.map(one => one.pictures) == file.chapters.map(one => one.pictures)
  }

  // Each chapter keeps its name and its start, and each guest who's listed is requested.
  claim if succeeds {
    json.decode_strict<PlanFile>(text) returns file
      and (every at, entry in file.chapters {
        result.chapters.get(at) is some(chapter)
          and chapter.name == entry.name
          and clock.parse(entry.starts) == chapter.starts
      })
      and every name in file.guests { result.guests.has(guest_key(name)) }
  }

  // This is strict so that a misspelled "rejections" can't let rejected frames in.
  file = json.decode_strict<PlanFile>(text) catch e { fail BadInput { message: "{e}" } }
  if file.chapters.is_empty() {
    fail BadInput { message: "an album needs at least one chapter" }
  }

  var chapters = List<Chapter>()
  for entry in file.chapters {
    starts = clock.parse(entry.starts)
      else fail BadInput { message: "{entry.name} has to start at a time like {clock.example}" }
    if chapters.last() is some(previous) and starts <= previous.starts {
      fail BadInput { message: "{entry.name} has to start after {previous.name}" }
    }

    chapters.push(Chapter { name: entry.name, starts, pictures: entry.pictures })
  }

  Plan {
    chapters,
    favorites: Set.of(file.favorites),
    rejections: Set.of(file.rejections),
    guests: Map.of(file.guests, name => (guest_key(name), name)),
  }
}
