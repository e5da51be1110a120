import ./samples { Variation, setting_of }

test "lanes that settle and lanes that choke share a batch" {
  works = Circuit.new(samples.works())
  settings =
    List.filled_by(lane_count, k => Setting { feed_tph: 40.0 + 10.0 * F64(k), speed_rpm: 1200.0 })
  outcomes = circulate(works, settings, 2000)
  expect outcomes[0] is :settled(_) and outcomes[15] is :overloaded
  expect outcomes == settings.map(setting => works.circulate(setting, 2000))
}

test "a lane ends as its setting does alone, to the last bit" (
  variation: Variation,
  choices: [(u8, u8); 16],
  spare_lanes: u8,
  max_passes: u8,
) {
  varied = Circuit.new(variation.plant())
  settings = choices[Int(spare_lanes) % lane_count..].map(setting_of)
  for lane, ended in circulate(varied, settings, max_passes) {
    expect ended == varied.circulate(settings[lane], max_passes)
  }
}
