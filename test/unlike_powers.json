{
  "sieves_um": [25000, 10000, 4000, 2000, 1000, 500, 212, 125, 90, 63, 45, 32, 20, 10, 5],
  "capacity_tph": 240,
  "surveys": [
    {
      "feed_tph": 100, "speed_rpm": 950, "mill_kw": 3600, "separator_kw": 165,
      "clinker":   [100, 68, 41, 27, 18, 12, 7.5, 5.6, 4.7, 3.9, 3.2, 2.6, 1.9, 1.1, 0.6],
      "discharge": [100, 99.9, 99.9, 99.8, 99.5, 98.8, 96.3, 90.3, 83.1, 73, 60.9, 48, 34, 20.2, 11.4],
      "rejects":   [100, 99.9, 99.7, 99.5, 99.1, 97.8, 93, 81.8, 68.8, 52.1, 35.1, 21.5, 11.9, 6.3, 3.5],
      "product":   [100, 100, 100, 100, 100, 100, 100, 99.7, 98.8, 96, 89.2, 77.1, 58.2, 35.4, 20.1]
    },
    {
      "feed_tph": 80, "speed_rpm": 1150, "mill_kw": 3000, "separator_kw": 292,
      "clinker":   [100, 68, 41, 27, 18, 12, 7.5, 5.6, 4.7, 3.9, 3.2, 2.6, 1.9, 1.1, 0.6],
      "discharge": [100, 99.9, 99.9, 99.7, 99.5, 98.8, 96.2, 90.3, 83.1, 73.2, 61, 47.6, 32.9, 19, 10.6],
      "rejects":   [100, 99.9, 99.7, 99.6, 99.1, 97.9, 93.4, 83.2, 71.2, 55.4, 38.1, 22.7, 11.4, 5.5, 3],
      "product":   [100, 100, 100, 100, 100, 100, 100, 99.8, 99.2, 97.1, 91.8, 81.1, 61.8, 37.2, 20.9]
    }
  ],
  "targets": [
    { "sieve_um": 90, "min_passing": 98.5 },
    { "sieve_um": 45, "min_passing": 91 },
    { "sieve_um": 5, "max_passing": 30 }
  ]
}
