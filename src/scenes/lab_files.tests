// Labs' files for the scenes that draw their own sieves or surveys.

// The samples have results on three sieves, unless all four are replaced.
pub data SurveyDraft {
  speed_rpm: F64 = 1000.0,
  mill_kw: F64 = 3550.0,
  clinker: List<F64> = [100.0, 5.1, 3.2],
  discharge: List<F64> = [100.0, 90.1, 72.2],
  rejects: List<F64> = [100.0, 83.7, 55.7],
  product: List<F64> = [100.0, 99.7, 96.2],
}

// The mill is very large, and any setting that settles meets the targets.
pub fn lab_file_of(
  surveys: [SurveyDraft],
  targeted_um: [F64] = [45.0],
  sieves_um: [F64] = [25000.0, 90.0, 45.0],
) -> Text {
  targets = targeted_um.map(opening => `{ "min_passing": 0, "sieve_um": ` + "{opening} }")
  written = surveys.map(survey => """
    \{
      "feed_tph": 98, "speed_rpm": {survey.speed_rpm},
      "mill_kw": {survey.mill_kw}, "separator_kw": 399,
      "clinker": {survey.clinker}, "discharge": {survey.discharge},
      "rejects": {survey.rejects}, "product": {survey.product}
    }
    """)

  """
    \{
      "sieves_um": {sieves_um}, "capacity_tph": 9000,
      "surveys": [{written.join(", ")}], "targets": [{targets.join(", ")}]
    }
    """
}
