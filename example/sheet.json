{
  "areas": [
    {
      "name": "Kyanjin Ri trail",
      "walk_there": 90,
      "search_time": 120,
      "walk_back": 50,
      "expected_detection": 70
    },
    {
      "name": "Lirung moraine",
      "walk_there": 70,
      "search_time": 180,
      "walk_back": 60,
      "expected_detection": 45
    },
    {
      "name": "Birch forest",
      "walk_there": 25,
      "search_time": 150,
      "walk_back": 25,
      "expected_detection": 35
    },
    {
      "name": "Tserko Ri",
      "walk_there": 210,
      "search_time": 120,
      "walk_back": 120,
      "expected_detection": 75
    },
    {
      "name": "River bank",
      "walk_there": 20,
      "search_time": 90,
      "walk_back": 30,
      "expected_detection": 60
    },
    {
      "name": "Yak pastures",
      "walk_there": 45,
      "search_time": 60,
      "walk_back": 40,
      "expected_detection": 85
    }
  ],
  "leaders": [
    {
      "name": "Pemba",
      "estimates": [
        30,
        20,
        15,
        15,
        10,
        5,
        5
      ]
    },
    {
      "name": "Sita",
      "estimates": [
        25,
        10,
        25,
        10,
        15,
        5,
        10
      ]
    },
    {
      "name": "Dawa",
      "estimates": [
        8,
        6,
        3,
        6,
        2,
        1,
        2
      ]
    }
  ],
  "parties": [
    {
      "name": "Danphe",
      "cutoff": "2027-01-07T11:15:00.000Z",
      "pace": 100
    },
    {
      "name": "Gaida",
      "cutoff": "2027-01-07T07:15:00.000Z",
      "pace": 100
    },
    {
      "name": "Himal",
      "cutoff": "2027-01-07T10:45:00.000Z",
      "free_from": "2027-01-07T04:15:00.000Z",
      "pace": 125
    }
  ],
  "searches": [
    {
      "area": 0,
      "detection": 60,
      "searched_by": "Dawn patrol",
      "recorded": "2027-01-07T02:55:00.000Z"
    },
    {
      "area": 4,
      "detection": 50,
      "searched_by": "Lodge staff",
      "recorded": "2027-01-07T02:55:00.000Z"
    }
  ]
}
