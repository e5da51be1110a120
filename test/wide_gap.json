{
  "sieves_um": [25000, 90, 63, 45, 32, 20, 10, 5],
  "capacity_tph": 240,
  "surveys": [
    {
      "feed_tph": 105, "speed_rpm": 900, "mill_kw": 3620, "separator_kw": 140,
      "clinker":   [100, 4.7, 3.9, 3.2, 2.6, 1.9, 1.1, 0.6],
      "discharge": [100, 82.2, 71.4, 59.1, 46.4, 32.4, 19.5, 11],
      "rejects":   [100, 66.8, 49.6, 33, 20.1, 11.6, 6.2, 3.5],
      "product":   [100, 98.5, 95.4, 87.5, 75.1, 56, 33.7, 19.2]
    },
    {
      "feed_tph": 92, "speed_rpm": 1150, "mill_kw": 3580, "separator_kw": 292,
      "clinker":   [100, 4.7, 3.9, 3.2, 2.6, 1.9, 1.1, 0.6],
      "discharge": [100, 84.4, 74.7, 62.9, 49.9, 34.8, 20.4, 11.2],
      "rejects":   [100, 72.4, 56.8, 39.8, 24.3, 12.1, 5.7, 3.3],
      "product":   [100, 99.3, 97.4, 92.4, 81.9, 63.4, 38.7, 21.7]
    }
  ],
  "targets": [
    { "sieve_um": 90, "min_passing": 99.5 }
  ]
}
