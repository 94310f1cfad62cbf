{
  "opening": "12:00",
  "prep_percent": 10,
  "roles": {
    "waiter": { "weight": 3 },
    "runner": { "weight": 1, "all_sections": true },
    "cook": { "weight": 0, "prep_weight": 1 }
  },
  "sections": ["terrace", "hall"],
  "staff": [
    {
      "name": "Ana",
      "shifts": [{ "role": "waiter", "from": "11:30", "to": "15:00" }],
      "assignments": [{ "section": "terrace", "from": "11:30", "to": "15:00" }]
    },
    {
      "name": "Beto",
      "shifts": [{ "role": "waiter", "from": "12:00", "to": "18:00" }],
      "assignments": [
        { "section": "hall", "from": "12:00", "to": "15:00" },
        { "section": "terrace", "from": "15:00", "to": "18:00" }
      ]
    },
    {
      "name": "Inés",
      "shifts": [
        { "role": "cook", "from": "10:00", "to": "12:00" },
        { "role": "runner", "from": "12:00", "to": "16:00" }
      ],
      "breaks": [{ "from": "14:00", "to": "14:30" }]
    },
    { "name": "Rosa", "shifts": [{ "role": "cook", "from": "08:00", "to": "13:00" }] }
  ],
  "tables": [
    { "name": "1", "section": "hall", "opened": "12:30", "closed": "13:45", "tip": 25.50 },
    { "name": "7", "section": "terrace", "opened": "13:00", "closed": "16:00", "tip": 80.00 },
    { "name": "8", "section": "terrace", "opened": "15:30", "closed": "17:00", "tip": 35.00 }
  ]
}
