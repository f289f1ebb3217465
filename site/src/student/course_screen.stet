// A student's view of one course.
import /src/my_courses
import ../layout { Shell }

view CourseScreen(course_id: Text) at "/courses/{course_id}" in Shell {
  live course = await Server.my_courses.get(course_id)

  <title>{@course.name}</title>
  <main class="flow">
    <hgroup><h1>{@course.name}</h1><p>"{@course.term} · {@course.teacher}"</p></hgroup>
  </main>
}
