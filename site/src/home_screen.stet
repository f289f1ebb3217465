// The first screen, which has the courses that someone takes or teaches.
import icons { Icon }
import /share/late_days { in_words }
import /src/account
import /src/courses { TaughtCourse }
import ./teacher/course_forms { NewCourseDialog }
import /src/my_courses { MyCourse }
import ./layout { Shell }

view HomeScreen() at "/" in Shell {
  live me = await Server.account.me()
  live taught = await Server.courses.list()
  live taken = await Server.my_courses.list()
  var is_creating = false

  <main class="flow">
    <header>
      <h1>"Your courses"</h1>
      <a class="button" href="/join">"Join a course"</a>
      if @me.may_teach {
        <button class="primary" on.click={@is_creating = true}>
          <Icon name={icons.plus}/>"New course"
        </button>
      }
    </header>
    <div class="courses">
      for course in @taken { <TakenCard course={course}/> }
      for course in @taught { <TaughtCard course={course}/> }
    </div>
    if @is_creating { <NewCourseDialog on.close={@is_creating = false}/> }
  </main>
}

view TakenCard(course: MyCourse) {
  <a class="course card" href="/courses/{course.id}" aria-label={course.name}>
    <hgroup><h3>{course.name}</h3><p>"{course.term} · {course.teacher}"</p></hgroup>
  </a>
}

view TaughtCard(course: TaughtCourse) {
  settings = course.settings

  <a class="course card" href="/teaching/{course.id}" aria-label={settings.name}>
    <hgroup><h3>{settings.name}</h3><p>"{settings.term} · You teach this"</p></hgroup>
    <p>
      "{course.students.with_noun("student", "students")} · {in_words(settings.late_days)} each"
    </p>
  </a>
}
