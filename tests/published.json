{
  "places": {"total": 2, "reserves": [{"category": "local", "places": 1}]},
  "entries": [
    {"id": "a", "weight": 3, "categories": ["local"], "links": []},
    {"id": "b", "weight": 1, "categories": [], "links": []},
    {"id": "c", "weight": 1, "categories": [], "links": ["b"]},
    {"id": "d", "weight": 1, "categories": [], "links": []}
  ],
  "numbers": {"values": [12, 33, 8], "below": 100},
  "ranking": [["a"], ["d"], ["b", "c"]],
  "steps": [
    {"withdrawn": [], "rounds": [
      {"pool": {"reserved": "local"}, "awards": [{"rank": 1, "ids": ["a"], "room": 1}], "room_left": 0},
      {"pool": "open", "awards": [{"rank": 2, "ids": ["d"], "room": 1}], "room_left": 0}
    ]},
    {"withdrawn": ["a"], "rounds": [
      {"pool": {"reserved": "local"}, "awards": [], "room_left": 1},
      {"pool": "open", "awards": [], "room_left": 1}
    ]}
  ],
  "winners": ["d"],
  "waiting": [["b", "c"]]
}
