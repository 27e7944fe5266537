[
  { "name": "Brecon depot to Tarell", "length_m": 1200, "width_cm": 600, "salt_g_per_m2": 10 },
  { "name": "A470 Libanus", "length_m": 5400, "width_cm": 730, "salt_g_per_m2": 20 },
  { "name": "A470 Storey Arms", "length_m": 6100, "width_cm": 1000, "salt_g_per_m2": 40 },
  { "name": "Pont ar Daf", "length_m": 60, "width_cm": 730, "salt_g_per_m2": 40 },
  { "name": "A470 Llwyn-onn", "length_m": 7240, "width_cm": 730, "salt_g_per_m2": 15 }
]
