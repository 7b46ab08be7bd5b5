// Input files that several of the command's tests share.

// The wedding that a test gets unless it gives another.
pub const day_csv = """
  id,time,rating,guests,colors
  vows1,2026-06-20 14:10:00,5,Ana;Ben,e0d0c0
  vows2,2026-06-20 14:10:02,4,Ana;Ben,e2d0c0
  kiss1,2026-06-20 14:30:00,4.5,Ana;Ben,80a060
  kiss2,2026-06-20 14:30:01,4,Ana;Ben,82a060
  pews,2026-06-20 14:45:00,2.5,Gran,403020
  aisle,2026-06-20 14:55:00,3,,c0c0ff
  cake,2026-06-20 19:00:00,4.5,Ana,f0f0f0
  toast,2026-06-20 19:30:00,3,Gran;Ben,a04040
  dance1,2026-06-20 21:00:00,4,Ana;Ben,202080
  dance2,2026-06-20 21:00:03,3.5,Ana;Ben,222084
  """

// `requests` is more of the plan's fields, as JSON.
pub fn day_plan(requests: Str = "", ceremony: Int = 2, party: Int = 2) -> Text {
  `{"chapters": [{"name": "Ceremony", "starts": "2026-06-20 14:00:00", "pictures": `
    + "{ceremony}"
    + `}, {"name": "Party", "starts": "2026-06-20 18:00:00", "pictures": `
    + "{party}}]"
    + if requests.is_empty() { "}" } else { ", {requests}}" }
}

pub fn json_list(items: [Text]) -> Text { "[{items.map(item => "\"{item}\"").join(",")}]" }

pub fn plan_for_guests(guests: [Text], ceremony: Int, party: Int) -> Text {
  day_plan(`"guests": ` + json_list(guests), ceremony, party)
}

// The day's album with no requests, as it's saved and as just its ids.
pub const first_saved = "id,chapter\nvows1,Ceremony\nkiss1,Ceremony\ncake,Party\ndance1,Party\n"
pub const first_ids = "id\nvows1\nkiss1\ncake\ndance1\n"

// A smaller wedding, whose rows are out of order, with a favorite and a rejection.
pub const small_csv = """
  id,time,rating,guests,colors
  cake,2026-06-20 19:00:00,4,Ana;Ben,f0e0c0
  kiss1,2026-06-20 14:30:00,4.5,Ana;Ben,c0c0b0
  kiss2,2026-06-20 14:30:01,5,Ana;Ben,c1c0b0
  kiss3,2026-06-20 14:30:02,5,Ana;Ben,c2c0b0
  pews,2026-06-20 14:10:00,3,Gran,604020
  aisle,2026-06-20 14:05:00,1,Ana;Dad,808070
  """

pub const small_plan = """
  \{
    "chapters": [
      \{"name": "Vows", "starts": "2026-06-20 14:00:00", "pictures": 2},
      \{"name": "Party", "starts": "2026-06-20 18:00:00", "pictures": 1}
    ],
    "favorites": ["cake"],
    "rejections": ["kiss2"]
  }
  """

// Changes one byte, or with no new byte, cuts the text short there.
pub fn damaged(text: Str, position: u16, new_byte: u8?) -> List<u8> {
  var contents = copy text.bytes
  index = Int(position) % contents.size
  if new_byte is some(byte) { contents[index] = byte } else { contents.truncate(index) }
  contents
}
