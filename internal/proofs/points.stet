// Shows that what's true of a course's segments is true of the caller's, by their own numbers.
part of points

proof fn nothing_to_gather(course: Course) {
  require are_course_numbers(course.numbers, course.given), course.numbers.size >= course.given.size
  require every segment in course.given { segment.floor_change is none }
  claim course.numbers.size == course.given.size
  claim every at, segment in course.given { course.is_gathered(at, segment) }

  prove every at, number in course.numbers { at <= number }
  prove every at, number in course.numbers {
    number + course.numbers.size - at <= course.given.size
  }
}

// Says that some of a course's segments, and those that the caller gave for them, have the same
// place.
pub spec fn Course.is_same_span(self, first: Int, end: Int) -> Bool {
  if not (0 <= first < end <= @numbers.size and @numbers.size == @segments().size) { return false }

  (from, to) = (@boundary(first), @boundary(end))
  from < to <= @given.size
    and (first == 0 or not is_point(@given, from))
    and @count_before(from) == first
    and @count_before(to) == end
}

pub proof fn span_carries_over(course: Course, first: Int, end: Int) {
  require course.is_faithful(), 0 <= first < end <= course.numbers.size
  claim course.is_same_span(first, end)

  // It starts in the same place.
  boundary_is_counted(course, first)

  // It ends in the same place.
  boundary_is_counted(course, end)
}

proof fn boundary_is_counted(course: Course, count: Int) {
  require course.is_faithful(), 0 <= count <= course.numbers.size
  claim course.count_before(course.boundary(count)) == count
}
