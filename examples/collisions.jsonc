{
  "steps": 5000,
  "primary": {"mass": 1e12, "radius": 15.0},

  // Mass and radius vary together, so these are three galaxies and not nine.
  "companion": {
    "mass": {"$vary": [1e11, 5e11, 1e12], "$link": "size"},
    "radius": {"$vary": [5.0, 10.0, 15.0], "$link": "size"}
  },

  "orbit": {"angle": {"$vary": [0, 45]}},

  // Only a thick disk has a height, so these are three disks and not four.
  "disk": {
    "model": {"$choose": {
      "thin": {},
      "thick": {"height": {"$vary": [0.5, 1.0]}}
    }}
  },

  "$exclude": [
    {"disk.model": "thick", "companion.mass": {"$above": 1e11}}
  ]
}
