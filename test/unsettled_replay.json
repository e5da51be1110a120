{
  "sieves_um": [25000, 1000, 212, 90, 45, 20],
  "capacity_tph": 240,
  "surveys": [
    {
      "feed_tph": 92, "speed_rpm": 1150, "mill_kw": 3580, "separator_kw": 292,
      "clinker":   [100, 18, 7.5, 4.7, 3.2, 1.9],
      "discharge": [100, 99.2, 94.01, 72.45, 39.91, 12.2],
      "rejects":   [100, 99.2, 94, 72.4, 39.8, 12.1],
      "product":   [100, 100, 100, 99.3, 92.4, 63.4]
    }
  ],
  "targets": [
    { "sieve_um": 45, "min_passing": 91 }
  ]
}
