import ./generated { FeatureCount, any_profile }
import ./model { model_csv }

test "the CSV reads back with each feature once, whatever its name" (size: FeatureCount) {
  profile = any_profile(size)
  rows = csv.rows(requirements_csv(profile), ',')
  expect rows.map(row => row.map(cell => csv.unescape_formula(cell))) == model_csv(profile)

  // A spreadsheet would run such a cell.
  expect not rows.any(row => row.any(cell => cell.starts_with("=")))
}
