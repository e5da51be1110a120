{
  "sieves_um": [25000, 90, 45],
  "capacity_tph": 323,
  "surveys": [
    {
      "feed_tph": 90, "speed_rpm": 1200, "mill_kw": 3816, "separator_kw": 450,
      "clinker":   [100.0, 3.9, 2.8],
      "discharge": [100.0, 86.8, 60.0],
      "rejects":   [100.0, 79.9, 39.9],
      "product":   [100.0, 99.9, 96.6]
    },
    {
      "feed_tph": 78, "speed_rpm": 1205, "mill_kw": 3816, "separator_kw": 456,
      "clinker":   [100.0, 4.2, 2.7],
      "discharge": [100.0, 89.5, 67.8],
      "rejects":   [100.0, 83.3, 46.1],
      "product":   [100.0, 99.9, 98.0]
    }
  ],
  "targets": [
    { "sieve_um": 45, "min_passing": 96 }
  ]
}
