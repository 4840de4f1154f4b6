{
  "pipes": [
    {"id": "west", "from": "W", "to": "A"},
    {"id": "north", "from": "A", "to": "B"},
    {"id": "east", "from": "B", "to": "C"},
    {"id": "south", "from": "C", "to": "W"}
  ],
  "valves": [
    {"id": "V1", "pipe": "west", "at": "W"},
    {"id": "V2", "pipe": "west", "at": "A"},
    {"id": "V3", "pipe": "north", "at": "B"},
    {"id": "V4", "pipe": "east", "at": "C"},
    {"id": "V5", "pipe": "south", "at": "W"}
  ],
  "sources": ["W"],
  "buildings": [
    {"id": "Sakura Heights", "pipe": "west", "households": 10, "protected": false},
    {"id": "Kita Court", "pipe": "north", "households": 20, "protected": false},
    {"id": "中央病院", "pipe": "east", "households": 0, "protected": true},
    {"id": "Minami Tower", "pipe": "south", "households": 40, "protected": false}
  ],
  "household_limit": 60
}
