{
  "length_m": 12000,
  "max_gap_m": 500,
  "tower_a": {
    "name": "Moniya",
    "free_mounts_m": [18, 24, 30, 36, 45],
    "dish_gain_dbi": 36.5,
    "fixed_loss_db": 1,
    "feeder_db_per_m": 0.05
  },
  "tower_b": {
    "name": "Ijaye",
    "free_mounts_m": [15, 21, 27, 33, 42],
    "dish_gain_dbi": 36.5,
    "fixed_loss_db": 1,
    "feeder_db_per_m": 0
  },
  "radio": { "frequency_ghz": 7.5, "transmit_dbm": 24, "threshold_dbm": -72 },
  "cases": [
    { "name": "standard", "k_factor": 1.333, "zone_fraction": 1, "air_db_per_km": 0.01, "min_margin_db": 30 },
    { "name": "subrefraction", "k_factor": 0.5, "zone_fraction": 0.6, "air_db_per_km": 0.01, "min_margin_db": 20 },
    { "name": "heavy rain", "k_factor": 1.333, "zone_fraction": 0.6, "air_db_per_km": 1.5, "min_margin_db": 10 }
  ]
}
