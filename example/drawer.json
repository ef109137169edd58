{
  "sizes": {
    "square_mm": 5,
    "width": 80,
    "depth": 60,
    "clearance": 1,
    "wall": 2,
    "finger": 4
  },
  "tools": [
    {
      "name": "Hammer",
      "left": 4,
      "top": 4,
      "picture": [
        ".##...................................",
        ".##...................................",
        ".##...................................",
        "####..................................",
        "####..................................",
        "####....................##############",
        "######################################",
        "######################################",
        "####....................##############",
        "####..................................",
        "####..................................",
        "####..................................",
        "####.................................."
      ]
    },
    {
      "name": "Ring wrench 13",
      "left": 4,
      "top": 25,
      "picture": [
        ".###....................###.",
        "#####..................#####",
        "##.######################.##",
        "############################",
        ".###....................###."
      ]
    },
    {
      "name": "Ring wrench 15",
      "left": 4,
      "top": 37,
      "picture": [
        ".###......................###.",
        "#####....................#####",
        "##.########################.##",
        "##############################",
        ".###......................###."
      ]
    },
    {
      "name": "Pliers",
      "left": 50,
      "top": 4,
      "picture": [
        "....##....",
        "....##....",
        "...####...",
        "...####...",
        "..######..",
        "..######..",
        "..######..",
        ".########.",
        "##########",
        "##......##",
        "##......##",
        "##......##",
        "##......##",
        "##......##",
        "##......##",
        "##......##",
        "##......##",
        "##......##",
        "##......##",
        "##......##",
        "##......##"
      ]
    },
    {
      "name": "Screwdriver",
      "left": 4,
      "top": 50,
      "picture": [
        "##############..........................",
        "########################################",
        "########################################",
        "##############.........................."
      ]
    },
    {
      "name": "Hex key",
      "left": 50,
      "top": 36,
      "picture": [
        "##....................",
        "##....................",
        "##....................",
        "##....................",
        "##....................",
        "##....................",
        "##....................",
        "##....................",
        "##....................",
        "##....................",
        "##....................",
        "##....................",
        "######################",
        "######################"
      ]
    }
  ]
}
