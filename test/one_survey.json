{
  "sieves_um": [25000, 90, 45],
  "capacity_tph": 290,
  "surveys": [
    {
      "feed_tph": 98, "speed_rpm": 1150, "mill_kw": 3550, "separator_kw": 399,
      "clinker": [100, 5.1, 3.2], "discharge": [100, 90.1, 72.2],
      "rejects": [100, 83.7, 55.7], "product": [100, 99.7, 96.2]
    }
  ],
  "targets": [{ "sieve_um": 45, "min_passing": 92 }]
}
