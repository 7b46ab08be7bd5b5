{
  "chapters": [
    {"name": "Getting ready", "starts": "2026-06-20 11:00:00", "pictures": 2},
    {"name": "Ceremony", "starts": "2026-06-20 14:00:00", "pictures": 3},
    {"name": "Portraits", "starts": "2026-06-20 15:00:00", "pictures": 2},
    {"name": "Party", "starts": "2026-06-20 17:00:00", "pictures": 3},
    {"name": "Send-off", "starts": "2026-06-20 23:00:00", "pictures": 1}
  ],
  "favorites": ["IMG_0100", "IMG_0084"],
  "rejections": ["IMG_0009", "IMG_0053"],
  "guests": ["Gran", "Uncle Femi", "Aunt Hana"]
}
