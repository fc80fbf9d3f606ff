// This is out of order, which mustn't matter.
const course: List<Stage> = [
  Stage { pattern_id: 3, step: 30, name: "awase", requires: [1], exercises: [1, 3] },
  Stage { pattern_id: 1, step: 10, name: "yukata", requires: [], exercises: [1, 2] },
  Stage { pattern_id: 2, step: 20, name: "hitoe", requires: [1, 2], exercises: [1, 2] },
]

fn standing(begun: [Int], mastered: [Int]) -> Standing {
  cells = List.filled_by(4, i => {
    Cell { skill_id: i + 1, garments: 9, fabrics: 1, is_mastered: mastered.has(i + 1) }
  })

  Standing { begun, cells }
}

test "a beginner is ready for the first pattern, and no other" {
  beginner = standing([], mastered: [1, 2, 3])
  expect beginner.is_ready(course) and beginner.weaknesses(course).is_empty()
  expect [1, 2, 3, 99].map(id => beginner.refusal(course, id))
    == [none, some(:not_next), some(:not_next), some(:not_next)]
}

test "other skills don't make up for a required one" {
  student = standing([1], mastered: [1, 3, 4])
  expect student.refusal(course, 2) == :skills_missing
  expect student.weaknesses(course) == [2]
  expect standing([1], mastered: [1, 2]).refusal(course, 2) is none
}

test "a pattern may be repeated after mastery has lapsed" {
  expect standing([1, 2], mastered: []).refusal(course, 2) is none
}

test "at the end of the course, a weakness is any of its skills that isn't mastered" {
  student = standing([1, 2, 3], mastered: [2])
  expect not student.is_ready(course)
  expect student.weaknesses(course) == [1, 3]
}

test "a pattern below the furthest step is never next, and takes only the skills it requires" {
  student = standing([3], mastered: [1])
  expect student.next_stage(course) is none and not student.is_ready(course)
  expect [1, 2, 3, 99].map(id => student.refusal(course, id))
    == [none, some(:skills_missing), none, some(:not_next)]
  expect standing([3], mastered: [1, 2]).refusal(course, 2) is none
  expect standing([2], mastered: []).next_stage(course)?.pattern_id == 3
}

test "with no next pattern, a skill that only optional patterns exercise is a weakness too" {
  expect standing([3], mastered: [1, 3]).weaknesses(course) == [2]
}

fn practice_ids(student: Standing) -> List<Int> {
  student.practice_stages(course).map(stage => stage.pattern_id)
}

test "a student practices on what they've begun and on open optional patterns, never their next" {
  expect practice_ids(standing([], mastered: [1, 2])).is_empty()
  expect practice_ids(standing([1], mastered: [1, 2])) == [1]
  expect practice_ids(standing([2], mastered: [])) == [1, 2]
  expect practice_ids(standing([3], mastered: [1])) == [3, 1]
  expect practice_ids(standing([3], mastered: [1, 2])) == [3, 1, 2]
}

test "an empty course has nothing to be ready for" {
  expect not standing([], []).is_ready([]) and standing([], []).weaknesses([]).is_empty()
}
