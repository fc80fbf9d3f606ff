// Puts students who share a weakness into small groups. Each student is in just one, so the groups
// can all meet at once.

pub type GroupSize = Int where 2 <= it <= 8

pub data Need { student_id: Int, weaknesses: List<Int> }
pub data Group { skill_id: Int, students: List<Int> }

// The weakness that one student will practice.
type Lesson { need: Need, skill_id: Int }
  claim @need.weaknesses.has(@skill_id)

// How many times the groups list this student.
spec fn places(groups: [Group], student_id: Int) -> Int {
  groups.sum(group => group.students.count(id => id == student_id))
}

spec fn is_weak_in(needs: [Need], student_id: Int, skill_id: Int) -> Bool {
  any need in needs {
    need.student_id == student_id and need.weaknesses.has(skill_id)
  }
}

// `needs` lists each student once.
pub fn suggest(needs: [Need], size: GroupSize) -> List<Group> {
  claim every group in result { 1 <= group.students.size <= size }
  claim every group in result {
    every id in group.students { is_weak_in(needs, id, group.skill_id) }
  }

  // Nobody who has a weakness is left out or placed twice, and nobody else is placed.
  claim every id: Int {
    places(result, id)
      == needs.count(need => need.student_id == id and not need.weaknesses.is_empty())
  }

  var lessons = most_shared_lessons(needs)
  find_company(edit lessons, size)
  prove every id: Int {
    lessons_for(lessons, id)
      == lessons.map(lesson => lesson.need).count(need => need.student_id == id)
  }

  form_groups(lessons, size)
}

// ## Choosing each student's lesson

// Gives each student the weakness of theirs that the most students have.
fn most_shared_lessons(needs: [Need]) -> List<Lesson> {
  claim result.map(lesson => lesson.need) == needs.filter(need => not need.weaknesses.is_empty())

  var sharers = Map<Int, Int>()
  for need in needs {
    for skill_id in need.weaknesses { sharers.increment(skill_id) }
  }

  needs.filter(need => not need.weaknesses.is_empty()).map(need => {
    skill_id = need.weaknesses.max_by(id => sharers.get(id) else panic("each was counted"))
    Lesson { need, skill_id: skill_id else panic("they have a weakness") }
  })
}

// Two students, by their positions among the lessons, who could both practice this skill.
type Pairing { one: Size, other: Size, skill_id: Int }

spec fn is_shared_weakness(pairing: Pairing, lessons: [Lesson]) -> Bool {
  pairing.one < lessons.size
    and pairing.other < lessons.size
    and lessons[pairing.one].need.weaknesses.has(pairing.skill_id)
    and lessons[pairing.other].need.weaknesses.has(pairing.skill_id)
}

// Moves students to other weaknesses of theirs, for as long as that leaves fewer of them alone.
fn find_company(edit lessons: List<Lesson>, size: GroupSize) {
  claim lessons.map(lesson => lesson.need) == (old lessons).map(lesson => lesson.need)

  loop {
    var takers = Map<Int, Int>()
    for lesson in lessons { takers.increment(lesson.skill_id) }

    pairing =
      pair_sole_taker(lessons, takers) else pair_leftovers(lessons, takers, size) else return
    lessons[pairing.one].skill_id = pairing.skill_id
    lessons[pairing.other].skill_id = pairing.skill_id
  }
}

// Finds a partner for a student who is the only one to take their lesson. The partner's leaving
// mustn't make someone else the only one. `takers` counts the students who practice each skill.
fn pair_sole_taker(lessons: [Lesson], takers: Map<Int, Int>) -> Pairing? {
  claim if result is some(pairing) { is_shared_weakness(pairing, lessons) }

  for one, lesson in lessons {
    if takers.get(lesson.skill_id) != 1 { continue }
    for other, partner in lessons {
      if other == one { continue }
      if lesson.need.weaknesses.has(partner.skill_id) {
        return Pairing { one, other, skill_id: partner.skill_id }
      }

      if takers.get(partner.skill_id) == 2 { continue }
      shared = lesson.need.weaknesses.first_where(id => partner.need.weaknesses.has(id))
      if shared is some(skill_id) { return Pairing { one, other, skill_id } }
    }
  }

  none
}

// Finds two students who share a weakness, in different lessons that each leave someone alone.
fn pair_leftovers(lessons: [Lesson], takers: Map<Int, Int>, size: GroupSize) -> Pairing? {
  claim if result is some(pairing) { is_shared_weakness(pairing, lessons) }

  var last_weak_in = Map<Int, Size>()
  for other, lesson in lessons {
    if not leaves_one_alone(takers[lesson.skill_id], size) { continue }
    for skill_id in lesson.need.weaknesses {
      if last_weak_in.get(skill_id) is some(one) and lessons[one].skill_id != lesson.skill_id {
        return Pairing { one, other, skill_id }
      }

      last_weak_in[skill_id] = other
    }
  }

  none
}

// Whether these are too few for two in each of their groups, as one student is, or three in pairs.
fn leaves_one_alone(takers: Int, size: GroupSize) -> Bool { takers < 2 * takers.ceil_div(size) }

// ## Forming the groups

spec fn fits(group: Group, lessons: [Lesson], size: Int) -> Bool {
  1 <= group.students.size <= size and every id in group.students {
    any lesson in lessons {
      lesson.need.student_id == id and lesson.skill_id == group.skill_id
    }
  }
}

spec fn lessons_for(lessons: [Lesson], student_id: Int) -> Int {
  lessons.count(lesson => lesson.need.student_id == student_id)
}

fn form_groups(lessons: [Lesson], size: GroupSize) -> List<Group> {
  claim every group in result { fits(group, lessons, size) }
  claim every id: Int { places(result, id) == lessons_for(lessons, id) }

  var groups = List<Group>(), waiting = copy lessons
  while not waiting.is_empty() {
    invariant every lesson in waiting { lessons.has(lesson) }
    invariant every group in groups { fits(group, lessons, size) }
    invariant every id: Int {
      places(groups, id) + lessons_for(waiting, id) == lessons_for(lessons, id)
    }

    skill_id = waiting[0].skill_id
    students =
      waiting.filter(lesson => lesson.skill_id == skill_id).map(lesson => lesson.need.student_id)
    groups.append(split_evenly(skill_id, students, size))
    waiting = waiting.filter(lesson => lesson.skill_id != skill_id)
  }

  groups
}

spec fn is_part_of(group: Group, skill_id: Int, students: [Int], size: Int) -> Bool {
  group.skill_id == skill_id
    and 1 <= group.students.size <= size
    and every id in group.students { students.has(id) }
}

// Makes as few groups as it can. With a size of 4, five students make a 3 and a 2, not a 4 and a 1.
fn split_evenly(skill_id: Int, students: [Int], size: GroupSize) -> List<Group> {
  claim every group in result { is_part_of(group, skill_id, students, size) }
  claim every id: Int { places(result, id) == students.count(other => other == id) }

  var groups = List<Group>(), placed = 0
  while placed < students.size {
    left = students.size - placed
    share = left.ceil_div(left.ceil_div(size))
    groups.push(Group { skill_id, students: students[placed..placed + share] })
    placed += share
  }

  groups
}
