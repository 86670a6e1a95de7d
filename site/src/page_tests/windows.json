[
  {
    "kind": "narrow, from 320 by 480 up",
    "widths": [320, 360, 375, 414, 430, 480, 530, 559, 560],
    "heights": [480, 481, 553, 640, 641, 667, 768, 900, 1400]
  },
  {
    "kind": "wide, from 568 by 320 up",
    "widths": [568, 598, 667, 740, 760, 761, 844, 970, 1024, 1100, 1280, 1920],
    "heights": [320, 341, 360, 390, 480, 481, 553, 640, 641, 667, 768, 900, 1400]
  }
]
