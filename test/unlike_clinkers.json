{
  "sieves_um": [25000, 10000, 4000, 2000, 1000, 500, 212, 125, 90, 63, 45, 32, 20, 10, 5],
  "capacity_tph": 240,
  "surveys": [
    {
      "feed_tph": 100, "speed_rpm": 950, "mill_kw": 3600, "separator_kw": 165,
      "clinker":   [100, 84, 70.5, 62.5, 55, 46, 33.8, 26.3, 22.3, 18.4, 15.1, 11.8, 8.4, 4.6, 2.3],
      "discharge": [100, 100, 99.9, 99.9, 99.8, 99.4, 97.9, 93.6, 87.8, 79, 67.8, 55, 40.2, 24.3, 13.6],
      "rejects":   [100, 99.9, 99.9, 99.8, 99.6, 98.8, 95.6, 86.7, 75.1, 59.1, 41.8, 26.8, 15.5, 8.4, 4.6],
      "product":   [100, 100, 100, 100, 100, 100, 100, 99.8, 99.1, 96.9, 91.2, 80.4, 62.3, 38.5, 21.6]
    },
    {
      "feed_tph": 92, "speed_rpm": 1150, "mill_kw": 3600, "separator_kw": 292,
      "clinker":   [100, 68, 41, 27, 18, 12, 7.5, 5.6, 4.7, 3.9, 3.2, 2.6, 1.9, 1.1, 0.6],
      "discharge": [100, 99.9, 99.9, 99.8, 99.6, 98.9, 96.6, 91.2, 84.5, 75, 63.2, 50, 35.1, 20.5, 11.5],
      "rejects":   [100, 99.9, 99.8, 99.6, 99.2, 98.1, 94, 84.3, 72.7, 57.2, 40, 24.4, 12.5, 6.1, 3.3],
      "product":   [100, 100, 100, 100, 100, 100, 100, 99.8, 99.3, 97.4, 92.5, 82.3, 63.5, 38.6, 21.8]
    }
  ],
  "targets": [
    { "sieve_um": 90, "min_passing": 98.5 },
    { "sieve_um": 45, "min_passing": 91 },
    { "sieve_um": 5, "max_passing": 30 }
  ]
}
