// The first screen, which has the courses that someone takes or teaches.
import icons { Icon }
import ../../src/account
import ../../src/courses { TaughtCourse }
import ./course_forms { NewCourseDialog }
import ./layout { Shell }

view HomeScreen() at "/" in Shell {
  live me = await Server.account.me()
  live taught = await Server.courses.list()
  var is_creating = false

  <main class="flow">
    <header>
      <h1>"Your courses"</h1>
      if @me.may_teach {
        <button class="primary" on.click={@is_creating = true}>
          <Icon name={icons.plus}/>"New course"
        </button>
      }
    </header>
    <div class="courses">
      for course in @taught { <TaughtCard course={course}/> }
    </div>
    if @is_creating { <NewCourseDialog on.close={@is_creating = false}/> }
  </main>
}

view TaughtCard(course: TaughtCourse) {
  <div class="course card">
    <hgroup><h3>{course.settings.name}</h3><p>{course.settings.term}</p></hgroup>
    <p>"{course.settings.late_days.with_noun("late day", "late days")} each"</p>
  </div>
}
