{
  "tariff": {
    "code_rate": 0.372,
    "code_minimum": 150,
    "region_rate": 0.407,
    "region_minimum": 150,
    "mixed_rate": 0.433
  },
  "sizes": { "tray_depth": 21, "piece_thickness": 0.04 },
  "counts": [
    { "code": "43004", "pieces": 62 },
    { "code": "43016", "pieces": 38 },
    { "code": "43017", "pieces": 45 },
    { "code": "43201", "pieces": 140 },
    { "code": "43202", "pieces": 60 },
    { "code": "43204", "pieces": 57 },
    { "code": "43215", "pieces": 1284 },
    { "code": "43220", "pieces": 612 },
    { "code": "43604", "pieces": 148 },
    { "code": "43606", "pieces": 22 },
    { "code": "44101", "pieces": 148 },
    { "code": "44102", "pieces": 75 },
    { "code": "44106", "pieces": 74 },
    { "code": "44114", "pieces": 530 },
    { "code": "44308", "pieces": 96 },
    { "code": "44313", "pieces": 71 },
    { "code": "45202", "pieces": 142 },
    { "code": "45219", "pieces": 142 },
    { "code": "45402", "pieces": 31 },
    { "code": "45701", "pieces": 9 }
  ]
}
