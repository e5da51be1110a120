{
  "sieves_um": [25000, 1000, 212, 90, 45, 20, 10, 5, 2.1, 0.7],
  "capacity_tph": 240,
  "surveys": [
    {
      "feed_tph": 105, "speed_rpm": 900.2, "mill_kw": 3620, "separator_kw": 140,
      "clinker":   [100, 18, 7.5, 4.7, 3.2, 1.9, 1.1, 0.6, 0.3, 0.1],
      "discharge": [100, 99.5, 96.1, 82.2, 59.1, 32.4, 19.5, 11, 5.3, 2],
      "rejects":   [100, 99, 92.2, 66.8, 33, 11.6, 6.2, 3.5, 1.7, 0.6],
      "product":   [100, 100, 100, 98.5, 87.5, 56, 33.7, 19.2, 9.3, 3.5]
    },
    {
      "feed_tph": 92, "speed_rpm": 1150, "mill_kw": 3580, "separator_kw": 292,
      "clinker":   [100, 18, 7.5, 4.7, 3.2, 1.9, 1.1, 0.6, 0.3, 0.1],
      "discharge": [100, 99.6, 96.5, 84.4, 62.9, 34.8, 20.4, 11.2, 5.4, 2],
      "rejects":   [100, 99.2, 94, 72.4, 39.8, 12.1, 5.7, 3.3, 1.6, 0.6],
      "product":   [100, 100, 100, 99.3, 92.4, 63.4, 38.7, 21.7, 10.5, 3.9]
    }
  ],
  "targets": [
    { "sieve_um": 45, "min_passing": 88 },
    { "sieve_um": 0.7, "max_passing": 6 }
  ]
}
