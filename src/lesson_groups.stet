// Puts students who share a weakness into small groups. Each student is in just one, so the groups
// can all meet at once.

pub type GroupSize = Int where 2 <= it <= 8

pub data Need { student_id: Int, weaknesses: List<Int> }
pub data Group { skill_id: Int, students: List<Int> }

// The weakness that one student will practice.
type Lesson { need: Need, skill_id: Int }
  claim @need.weaknesses.has(@skill_id)

// How many times the groups list this student.
spec fn places(groups: [Group], student_id: Int) -> Int {
  groups.sum(group => group.students.count(id => id == student_id))
}

spec fn is_weak_in(needs: [Need], student_id: Int, skill_id: Int) -> Bool {
  any need in needs {
    need.student_id == student_id and need.weaknesses.has(skill_id)
  }
}

// `needs` lists each student once.
pub fn suggest(needs: [Need], size: GroupSize) -> List<Group> {
  claim every group in result { 1 <= group.students.size <= size }
  claim every group in result {
    every id in group.students { is_weak_in(needs, id, group.skill_id) }
  }

  // Nobody who has a weakness is left out or placed twice, and nobody else is placed.
  claim every id: Int {
    places(result, id)
      == needs.count(need => need.student_id == id and not need.weaknesses.is_empty())
  }

  var lessons = most_shared_lessons(needs)
  find_company(edit lessons, size)
  prove every id: Int {
    lessons_for(lessons, id)
      == lessons.map(lesson => lesson.need).count(need => need.student_id == id)
  }

  form_groups(lessons, size)
}

// ## Choosing each student's lesson

// Gives each student the weakness of theirs that the most students have.
fn most_shared_lessons(needs: [Need]) -> List<Lesson> {
  claim result.map(lesson => lesson.need) == needs.filter(need => not need.weaknesses.is_empty())

  var sharers = Map<Int, Int>()
  for need in needs {
    for skill_id in need.weaknesses { sharers.increment(skill_id) }
  }

  needs.filter(need => not need.weaknesses.is_empty()).map(need => {
    skill_id = need.weaknesses.max_by(id => sharers.get(id) else panic("each was counted"))
    Lesson { need, skill_id: skill_id else panic("they have a weakness") }
  })
}

// Moves students to other weaknesses of theirs, for as long as that leaves fewer of them alone.
fn find_company(edit lessons: List<Lesson>, size: GroupSize) {
  claim lessons.map(lesson => lesson.need) == (old lessons).map(lesson => lesson.need)

  loop {
    var pairing = next_pairing(lessons)
    if pairing is none and size == 2 { pairing = next_pairing_of_odd_ones(lessons) }
    (alone, partner, skill_id) = pairing else return
    lessons[alone].skill_id = skill_id
    lessons[partner].skill_id = skill_id
  }
}

// Returns the positions of a student who is alone and of a partner for them, and a weakness that
// they share. The partner's leaving mustn't leave someone else alone.
fn next_pairing(lessons: [Lesson]) -> (Size, Size, Int)? {
  claim if result is some((alone, partner, skill_id)) {
    alone < lessons.size
      and partner < lessons.size
      and lessons[alone].need.weaknesses.has(skill_id)
      and lessons[partner].need.weaknesses.has(skill_id)
  }

  var takers = Map<Int, Int>()
  for lesson in lessons { takers.increment(lesson.skill_id) }

  for alone, lesson in lessons {
    if takers.get(lesson.skill_id) != 1 { continue }
    for partner, other in lessons {
      if partner == alone { continue }
      if lesson.need.weaknesses.has(other.skill_id) { return (alone, partner, other.skill_id) }
      if takers.get(other.skill_id) == 2 { continue }
      shared = lesson.need.weaknesses.first_where(id => other.need.weaknesses.has(id))
      if shared is some(skill_id) { return (alone, partner, skill_id) }
    }
  }

  none
}

// Among pairs, a lesson with an odd number of takers leaves one of them alone. Returns the
// positions of two students in different such lessons, and a weakness that they share.
fn next_pairing_of_odd_ones(lessons: [Lesson]) -> (Size, Size, Int)? {
  claim if result is some((one, other, skill_id)) {
    one < lessons.size
      and other < lessons.size
      and lessons[one].need.weaknesses.has(skill_id)
      and lessons[other].need.weaknesses.has(skill_id)
  }

  var takers = Map<Int, Int>()
  for lesson in lessons { takers.increment(lesson.skill_id) }

  var last_weak_in = Map<Int, Size>()
  for at, lesson in lessons {
    if (takers.get(lesson.skill_id) else panic("each was counted")) % 2 == 0 { continue }
    for skill_id in lesson.need.weaknesses {
      if last_weak_in.get(skill_id) is some(earlier)
          and lessons[earlier].skill_id != lesson.skill_id {
        return (earlier, at, skill_id)
      }

      last_weak_in[skill_id] = at
    }
  }

  none
}

// ## Forming the groups

spec fn fits(group: Group, lessons: [Lesson], size: Int) -> Bool {
  1 <= group.students.size <= size and every id in group.students {
    any lesson in lessons {
      lesson.need.student_id == id and lesson.skill_id == group.skill_id
    }
  }
}

spec fn lessons_for(lessons: [Lesson], student_id: Int) -> Int {
  lessons.count(lesson => lesson.need.student_id == student_id)
}

fn form_groups(lessons: [Lesson], size: GroupSize) -> List<Group> {
  claim every group in result { fits(group, lessons, size) }
  claim every id: Int { places(result, id) == lessons_for(lessons, id) }

  var groups = List<Group>(), waiting = copy lessons
  while not waiting.is_empty() {
    invariant every lesson in waiting { lessons.has(lesson) }
    invariant every group in groups { fits(group, lessons, size) }
    invariant every id: Int {
      places(groups, id) + lessons_for(waiting, id) == lessons_for(lessons, id)
    }

    skill_id = waiting[0].skill_id
    students =
      waiting.filter(lesson => lesson.skill_id == skill_id).map(lesson => lesson.need.student_id)
    groups.append(split_evenly(skill_id, students, size))
    waiting = waiting.filter(lesson => lesson.skill_id != skill_id)
  }

  groups
}

spec fn is_part_of(group: Group, skill_id: Int, students: [Int], size: Int) -> Bool {
  group.skill_id == skill_id
    and 1 <= group.students.size <= size
    and every id in group.students { students.has(id) }
}

// Makes as few groups as it can. With a size of 4, five students make a 3 and a 2, not a 4 and a 1.
fn split_evenly(skill_id: Int, students: [Int], size: GroupSize) -> List<Group> {
  claim every group in result { is_part_of(group, skill_id, students, size) }
  claim every id: Int { places(result, id) == students.count(other => other == id) }

  var groups = List<Group>(), placed = 0
  while placed < students.size {
    left = students.size - placed
    share = left.ceil_div(left.ceil_div(size))
    groups.push(Group { skill_id, students: students[placed..placed + share] })
    placed += share
  }

  groups
}
