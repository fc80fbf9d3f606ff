// The students are numbered from 0.
fn needs_of(weaknesses: [List<Int>]) -> List<Need> {
  List.filled_by(weaknesses.size, student_id => Need {
    student_id,
    weaknesses: weaknesses[student_id],
  })
}

fn grouped(weaknesses: [List<Int>], size: GroupSize = 4) -> List<(Int, List<Int>)> {
  suggest(needs_of(weaknesses), size).map(group => (group.skill_id, copy group.students))
}

expect grouped([]).is_empty() and grouped([[], []]).is_empty()

test "students practice the weakness that's most widely shared" {
  expect grouped([[1, 2], [2], [], [3, 2]]) == [(2, [0, 1, 3])]
}

test "a student whose weakness nobody shares gets a lesson alone" {
  expect grouped([[1], [1], [2]]) == [(1, [0, 1]), (2, [2])]
}

test "a student who would be alone gets a partner who can be spared" {
  expect grouped([[1], [1], [1, 2], [2]]) == [(1, [0, 1]), (2, [2, 3])]
}

test "among pairs, two odd ones out who share a weakness are paired" {
  expect grouped([[1], [1], [1], [1], [2], [2], [2], [1, 2]], size: 2)
    == [(1, [0, 1]), (1, [2, 3]), (2, [4, 5]), (2, [6, 7])]
}

test "a pair can be split to give a lone student company, unless it's all of its lesson" {
  expect grouped([[2, 1], [2], [2], [2]], size: 2) == [(2, [0, 1]), (2, [2, 3])]
  expect grouped([[2, 1], [2], [2], [2], [1]], size: 2) == [(1, [0, 4]), (2, [1, 2]), (2, [3])]
  expect grouped([[1], [2, 1], [2, 3], [3]], size: 2) == [(1, [0]), (2, [1, 2]), (3, [3])]
}

test "a class is split into the fewest groups, as evenly as can be" {
  (students, size) = (each(1..40), each(2..=8))
  sizes = grouped(List.filled(students, [1]), size).map(group => group.1.size)
  expect sizes.size == students.ceil_div(size)
  expect sizes.all(a => sizes.all(b => a - b <= 1))
}

test "a lesson is said to leave someone alone exactly when its split has a group of one" {
  (takers, size) = (each(1..40), each(2..=8))
  groups = split_evenly(1, List.filled_by(takers, id => id), size)
  expect leaves_one_alone(takers, size) == groups.any(group => group.students.size == 1)
}

type FewSkills = Int where 1 <= it <= 5

test "nobody is alone while a student who shares a weakness could be spared" (
  drawn: List<Set<FewSkills>>,
) {
  weaknesses = drawn.map(skills => skills.map(id => Int(id)))
  groups = grouped(weaknesses)
  for at, (_, students) in groups {
    [alone] = students else continue
    for other_at, (skill_id, others) in groups {
      if other_at == at { continue }
      expect not weaknesses[alone].has(skill_id)
      if others.size != 2 {
        expect not others.any(other => weaknesses[other].any(id => weaknesses[alone].has(id)))
      }
    }
  }
}

// Students who take the same lesson can swap groups, so any of them could be the one to move.
test "at any size, nobody is alone in each of two lessons whose students share a weakness" (
  drawn: List<Set<FewSkills>>,
) {
  weaknesses = drawn.map(skills => skills.map(id => Int(id)))
  groups = grouped(weaknesses, each(2..=8))
  lonely = groups.filter(group => group.1.size == 1).map(group => group.0)
  expect Set.of(lonely).size == lonely.size

  in_lonely = groups.filter(group => lonely.has(group.0))
  for (skill_id, students) in in_lonely {
    needed = Set.of(students.flat_map(student => copy weaknesses[student]))
    for (other_skill_id, others) in in_lonely {
      if other_skill_id == skill_id { continue }
      expect not others.any(other => weaknesses[other].any(id => needed.has(id)))
    }
  }
}
