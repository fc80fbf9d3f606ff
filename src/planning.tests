const collar = 1
const sleeve = 2
const hem = 3

fn stage(pattern_id: Int, step: Int, exercises: [Int], requires: [Int] = []) -> Stage {
  Stage { pattern_id, step, name: "pattern {pattern_id}", requires, exercises }
}

test "each new garment helps the most weaknesses that are still short, or has the highest step" {
  stages = [stage(1, 30, [collar]), stage(2, 10, [collar, sleeve]), stage(3, 20, [sleeve, hem])]
  expect new_garments(Map(), stages).is_empty()
  expect new_garments(Map.of_pairs([(collar, 3), (sleeve, 2)]), stages) == [2, 2, 1]
  expect new_garments(Map.of_pairs([(collar, 2), (sleeve, 2), (hem, 1)]), stages) == [3, 2, 1]
}
