{
  "sieves_um": [25000, 10000, 4000, 2000, 1000, 500, 212, 125, 90, 63, 45, 32, 20, 10, 5],
  "capacity_tph": 240,
  "surveys": [
    {
      "feed_tph": 105,
      "speed_rpm": 900,
      "mill_kw": 3620,
      "separator_kw": 140,
      "clinker":   [100, 68, 41, 27, 18, 12, 7.5, 5.6, 4.7, 3.9, 3.2, 2.6, 1.9, 1.1, 0.6],
      "discharge": [100, 99.9, 99.8, 99.7, 99.5, 98.7, 96.1, 89.8, 82.2, 71.4, 59.1, 46.4, 32.4, 19.5, 11],
      "rejects":   [100, 99.8, 99.7, 99.5, 99, 97.6, 92.2, 80.7, 66.8, 49.6, 33, 20.1, 11.6, 6.2, 3.5],
      "product":   [100, 100, 100, 100, 100, 100, 100, 99.6, 98.5, 95.4, 87.5, 75.1, 56, 33.7, 19.2]
    },
    {
      "feed_tph": 92,
      "speed_rpm": 1150,
      "mill_kw": 3580,
      "separator_kw": 292,
      "clinker":   [100, 68, 41, 27, 18, 12, 7.5, 5.6, 4.7, 3.9, 3.2, 2.6, 1.9, 1.1, 0.6],
      "discharge": [100, 99.9, 99.9, 99.8, 99.6, 98.9, 96.5, 90.9, 84.4, 74.7, 62.9, 49.9, 34.8, 20.4, 11.2],
      "rejects":   [100, 99.9, 99.8, 99.6, 99.2, 98, 94, 84, 72.4, 56.8, 39.8, 24.3, 12.1, 5.7, 3.3],
      "product":   [100, 100, 100, 100, 100, 100, 100, 99.8, 99.3, 97.4, 92.4, 81.9, 63.4, 38.7, 21.7]
    }
  ],
  "targets": [
    { "sieve_um": 90, "min_passing": 98.5 },
    { "sieve_um": 45, "min_passing": 91 },
    { "sieve_um": 5, "max_passing": 30 }
  ]
}
