{
  "sieves_um": [25000, 1000, 212, 90, 45, 20, 5],
  "capacity_tph": 215,
  "surveys": [
    {
      "feed_tph": 105, "speed_rpm": 900, "mill_kw": 3620, "separator_kw": 140,
      "clinker":   [100, 18, 7.5, 4.7, 3.2, 1.9, 0.6],
      "discharge": [100, 99.5, 96.1, 82.2, 59.1, 32.4, 11],
      "rejects":   [100, 99, 92.2, 66.8, 33, 11.6, 3.5],
      "product":   [100, 100, 100, 98.5, 87.5, 56, 19.2]
    },
    {
      "feed_tph": 92, "speed_rpm": 1150, "mill_kw": 3400, "separator_kw": 600,
      "clinker":   [100, 30, 14, 9.5, 8, 4, 1],
      "discharge": [100, 99.6, 96.5, 84.4, 62.9, 34.8, 11.2],
      "rejects":   [100, 99.2, 94, 72.4, 39.8, 12.1, 3.3],
      "product":   [100, 100, 100, 99.3, 92.4, 63.4, 21.7]
    }
  ],
  "targets": [
    { "sieve_um": 45, "min_passing": 88 },
    { "sieve_um": 5, "max_passing": 30 }
  ]
}
