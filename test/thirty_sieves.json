{
  "sieves_um": [
    25000, 19900, 15800, 12600, 10000, 7950, 6320, 5030, 4000, 2830, 2000, 1410, 1000, 707, 500,
    326, 263, 212, 163, 125, 90, 63, 45, 32, 25.3, 20, 14.1, 10, 7.07, 5
  ],
  "capacity_tph": 240,
  "surveys": [
    {
      "feed_tph": 105,
      "speed_rpm": 900,
      "mill_kw": 3620,
      "separator_kw": 140,
      "clinker": [
        100, 92, 84, 76.1, 68, 61.2, 54.5, 47.8, 41, 34, 27, 22.5, 18, 15, 12,
        9.8, 8.6, 7.5, 6.6, 5.6, 4.7, 3.9, 3.2, 2.6, 2.3, 1.9, 1.5, 1.1, 0.8, 0.6
      ],
      "discharge": [
        100, 100, 99.9, 99.9, 99.9, 99.9, 99.8, 99.8, 99.8, 99.8, 99.7, 99.6, 99.5, 99.1, 98.7,
        97.4, 96.8, 96.1, 93, 89.8, 82.2, 71.4, 59.1, 46.4, 39.4, 32.4, 25.9, 19.5, 15.2, 11
      ],
      "rejects": [
        100, 100, 99.9, 99.9, 99.8, 99.8, 99.7, 99.7, 99.7, 99.6, 99.5, 99.2, 99, 98.3, 97.6,
        94.9, 93.6, 92.2, 86.5, 80.7, 66.8, 49.6, 33, 20.1, 15.9, 11.6, 8.9, 6.2, 4.8, 3.5
      ],
      "product": [
        100, 100, 100, 100, 100, 100, 100, 100, 100, 100, 100, 100, 100, 100, 100,
        100, 100, 100, 99.8, 99.6, 98.5, 95.4, 87.5, 75.1, 65.6, 56, 44.8, 33.7, 26.4, 19.2
      ]
    },
    {
      "feed_tph": 92,
      "speed_rpm": 1150,
      "mill_kw": 3580,
      "separator_kw": 292,
      "clinker": [
        100, 92, 84, 76.1, 68, 61.2, 54.5, 47.8, 41, 34, 27, 22.5, 18, 15, 12,
        9.8, 8.6, 7.5, 6.6, 5.6, 4.7, 3.9, 3.2, 2.6, 2.3, 1.9, 1.5, 1.1, 0.8, 0.6
      ],
      "discharge": [
        100, 100, 99.9, 99.9, 99.9, 99.9, 99.9, 99.9, 99.9, 99.9, 99.8, 99.7, 99.6, 99.2, 98.9,
        97.7, 97.1, 96.5, 93.7, 90.9, 84.4, 74.7, 62.9, 49.9, 42.4, 34.8, 27.5, 20.4, 15.8, 11.2
      ],
      "rejects": [
        100, 100, 99.9, 99.9, 99.9, 99.9, 99.8, 99.8, 99.8, 99.7, 99.6, 99.4, 99.2, 98.6, 98,
        96, 95, 94, 89, 84, 72.4, 56.8, 39.8, 24.3, 18.2, 12.1, 8.9, 5.7, 4.5, 3.3
      ],
      "product": [
        100, 100, 100, 100, 100, 100, 100, 100, 100, 100, 100, 100, 100, 100, 100,
        100, 100, 100, 99.9, 99.8, 99.3, 97.4, 92.4, 81.9, 72.7, 63.4, 50.9, 38.7, 30.2, 21.7
      ]
    }
  ],
  "targets": [
    { "sieve_um": 90, "min_passing": 98.5 },
    { "sieve_um": 45, "min_passing": 91 },
    { "sieve_um": 5, "max_passing": 30 }
  ]
}
