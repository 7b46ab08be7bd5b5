// The guests whom the couple want to see, and the frames that show them.
import parallel
import ./catalog { Catalog }
import ./plan { Plan }

// A requested guest, and all the frames that show them, rejected or not and in no order. They have
// a number in the catalog unless no frame shows them.
pub data Guest { name: Text, number: u32?, frames: List<u32> }

pub spec fn Guest.is_in(self, frames: Catalog, frame: Int) -> Bool {
  @number is some(number) and frames.shows(frame, number)
}

// There's one for each guest in the plan, in the plan's order.
pub spec fn are_requested(guests: [Guest], frames: Catalog, plan: Plan) -> Bool {
  guests.size == plan.guests.size and every at, entry in plan.guests.entry_list() {
    guests[at].name == entry.value and guests[at].number == frames.guest_numbers().get(entry.key)
  }
}

// Each guest's list has just the frames that show them.
pub spec fn have_their_frames(guests: [Guest], frames: Catalog) -> Bool {
  every guest in guests {
    (every frame in guest.frames { guest.is_in(frames, frame) }) and every frame in 0..frames.size {
      if guest.is_in(frames, frame) { guest.frames.any(listed => listed == frame) }
    }
  }
}

pub fn requested(frames: Catalog, plan: Plan) -> List<Guest> {
  claim are_requested(result, frames, plan) and have_their_frames(result, frames)

  var guests = plan.guests.map((key, name) => {
    Guest { name, number: frames.guest_numbers().get(key), frames: [] }
  })

  if guests.is_empty() { return guests }
  prove are_requested(guests, frames, plan)
  requests = requests_by_number(guests, frames.guest_numbers().count())
  found = parallel.filled_by(frames.batch_count(), batch => sightings_in(frames, batch, requests))
  add_sightings(edit guests, found)
  prove every at, guest in guests {
    every frame in 0..frames.size {
      if guest.is_in(frames, frame) { guest.frames.any(listed => listed == frame) }
    }
  } by {
    frames.has_a_source(frame)
    prove found[frames.source_of(frame).0].any(one => one.request == at + 1 and one.frame == frame)
  }

  guests
}

// For each guest in the catalog, returns their position in `guests`, counted from 1, or else 0.
fn requests_by_number(guests: [Guest], count: Size) -> List<u32> {
  proved require every j in 0..guests.size {
    every i in 0..j {
      guests[i].number is none or guests[i].number != guests[j].number
    }
  }

  claim every at, guest in guests {
    if guest.number is some(number) { result.get(number) == at + 1 }
  }

  claim every number, request in result {
    request == 0 or guests.get(request - 1)?.number == number
  }

  var requests = List.filled(count, u32(0))
  for at, guest in guests {
    if guest.number is some(number) { requests[number] = u32(at + 1) }
  }

  requests
}

type Sighting { request: u32, frame: u32 }

spec fn Sighting.is_true(self, frames: Catalog, requests: [u32]) -> Bool {
  @request != 0 and any number in 0..requests.size {
    requests[number] == @request and frames.shows(@frame, number)
  }
}

spec fn has_sighting(sightings: [Sighting], request: Int, frame: Int) -> Bool {
  sightings.any(one => one.request == request and one.frame == frame)
}

// It has a sighting of each requested guest in the frame.
spec fn covers(sightings: [Sighting], frames: Catalog, frame: Int, requests: [u32]) -> Bool {
  every number, request in requests {
    if request != 0 and frames.shows(frame, number) { has_sighting(sightings, request, frame) }
  }
}

fn sightings_in(frames: Catalog, batch: Int, requests: [u32]) -> List<Sighting> {
  proved require 0 <= batch < frames.batch_count()
  claim every one in result { one.is_true(frames, requests) }
  claim every row in 0..frames.rows_in(batch) {
    covers(result, frames, frames.frame_from(batch, row), requests)
  }

  var sightings = List<Sighting>(), count = 0
  for row in 0..frames.rows_in(batch) {
    (frame, guests) = frames.guests_in_row(batch, row)
    count = note_guests(edit sightings, count, frame, guests, requests)
  }

  sightings.truncate(count)
  sightings
}

// The first `count` sightings are in use. It returns how many are afterward.
inline fn note_guests(
  edit sightings: List<Sighting>,
  count: Int,
  frame: u32,
  guests: [u32],
  requests: [u32],
) -> Int {
  proved require 0 <= count <= sightings.size
  claim count <= result <= sightings.size and sightings[..count] == (old sightings)[..count]
  claim every at in count..result {
    sightings[at].frame == frame
      and sightings[at].request != 0
      and guests.any(number => requests.get(number) == sightings[at].request)
  }

  claim every number in guests {
    requests.get(number) is some(request)
      and (request == 0 or has_sighting(sightings[..result], request, frame))
  }

  if sightings.size < count + guests.size {
    sightings.grow_by(guests.size + 2048, Sighting { request: 0, frame: 0 })
  }

  // Every guest is stored and only some are kept, since a branch here would be unpredictable.
  var end = count
  for number in guests {
    sightings[end] = Sighting { request: requests[number], frame }
    end += Int(requests[number] != 0)
  }

  end
}

fn add_sightings(edit guests: [Guest], found: [List<Sighting>]) {
  proved require every guest in guests { guest.frames.is_empty() }
  claim every at, guest in guests {
    guest.name == (old guests)[at].name and guest.number == (old guests)[at].number
  }

  claim every at, guest in guests {
    every frame in guest.frames {
      found.any(sightings => has_sighting(sightings, at + 1, frame))
    }
  }

  claim every sightings in found {
    every one in sightings {
      guests.get(one.request - 1) is some(guest) and guest.frames.has(one.frame)
    }
  }

  var counts = List.filled(guests.size, 0)
  for sightings in found {
    for sighting in sightings { counts[sighting.request - 1] += 1 }
  }

  for at, edit guest in guests { guest.frames.reserve_exact(counts[at]) }
  for sightings in found {
    for sighting in sightings { guests[sighting.request - 1].frames.push(sighting.frame) }
  }
}
