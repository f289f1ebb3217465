// The heading over a teacher's screens for one course.
import /share/late_days { in_words }
import /src/courses
import ../layout { Shell }

pub view CourseLayout(course_id: Text, children: view()) at "/teaching/{course_id}" in Shell {
  live course = await Server.courses.get(course_id)
  live settings = @course.settings

  <title>{@settings.name}</title>
  <main class="flow">
    <header>
      <hgroup>
        <h1>{@settings.name}</h1>
        <p>
          "{@settings.term} · {@course.students.with_noun("student", "students")} · {in_words(@settings.late_days)} each"
        </p>
      </hgroup>
    </header>
    children()
  </main>
}
