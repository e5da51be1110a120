{
  "sieves_um": [25000, 90, 45],
  "capacity_tph": 390,
  "surveys": [
    {
      "feed_tph": 94, "speed_rpm": 990, "mill_kw": 4420, "separator_kw": 137,
      "clinker": [100, 11.5, 9.4], "discharge": [100, 97.1, 85.8],
      "rejects": [100, 92.8, 73.9], "product": [100, 99.5, 96.6]
    },
    {
      "feed_tph": 81, "speed_rpm": 920, "mill_kw": 4420, "separator_kw": 110,
      "clinker": [100, 11.2, 9.2], "discharge": [100, 97.7, 90.3],
      "rejects": [100, 94.4, 78], "product": [100, 99.7, 96.8]
    }
  ],
  "targets": [{ "sieve_um": 45, "min_passing": 92 }]
}
