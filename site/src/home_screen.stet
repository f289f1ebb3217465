// The first screen, which has the courses that someone takes or teaches, and what's due next.
import drafts
import icons { Icon }
import /share/late_days { in_words }
import /src/account
import /src/courses { TaughtCourse }
import /src/my_courses { MyCourse }
import ./coins { Coins }
import ./direction { sealed_off }
import ./layout { Shell }
import ./student/piece_row { PieceRow }
import ./teacher/course_forms { NewCourseDialog }

view HomeScreen() at "/" in Shell {
  live me = await Server.account.me()
  live taught = await Server.courses.list()
  live taken = await Server.my_courses.list()
  var is_creating = false

  <main class="flow">
    <header>
      <h1>"Your courses"</h1>
      if @me.may_teach {
        <button class="primary" on.click={@is_creating = true}>
          <Icon name={icons.plus}/>"New course"
        </button>
      } else if @taken.is_empty() {
        <a class="button primary" href="/join">"Enter a code"</a>
      }
    </header>
    if @taken.is_empty() and @taught.is_empty() {
      <p class="empty">
        if @me.may_teach {
          "Create a course, and you'll get a code for your students to join it with."
        } else {
          "Join a course with the code from your teacher. If you teach, ask an admin to make you a teacher."
        }
      </p>
    }
    <div class="courses">
      for course in @taken { <TakenCard course={course}/> }
      for course in @taught { <TaughtCard course={course}/> }
    </div>
    if not @taken.is_empty() { <ComingUp taken={@taken}/> }
    <Drafts/>
    if @is_creating { <NewCourseDialog on.close={@is_creating = false}/> }
  </main>
}

view TakenCard(course: MyCourse) {
  <a class="course card" href="/courses/{course.id}" aria-label={course.name}>
    <hgroup>
      <h3>{course.name}</h3><p>"{sealed_off(course.term)} · {sealed_off(course.teacher)}"</p>
    </hgroup>
    <p class="row"><Coins balance={course.balance}/>"{in_words(course.balance.left)} left"</p>
  </a>
}

view TaughtCard(course: TaughtCourse) {
  settings = course.settings

  <a class="course card" href="/teaching/{course.id}" aria-label={settings.name}>
    <hgroup><h3>{settings.name}</h3><p>"{sealed_off(settings.term)} · You teach this"</p></hgroup>
    <p>
      "{course.students.with_noun("student", "students")} · {in_words(settings.late_days)} each"
    </p>
  </a>
}

view ComingUp(taken: List<MyCourse>) {
  live upcoming = taken
    .flat_map(course => course.pieces.map(piece => (course.id, course.name, piece)))
    .filter(((_, _, piece)) => piece.standing.status is :open)
    .sorted_by(((_, _, piece)) => piece.standing.deadline)

  <section class="assignments">
    <h2>"Coming up"</h2>
    if @upcoming.is_empty() { <p class="empty">"Nothing is due. Enjoy it."</p> }
    for (course_id, course_name, piece) in @upcoming key piece.id {
      <PieceRow course_id={course_id} course_name={course_name} piece={piece}/>
    }
  </section>
}

// Once an assignment has been deleted, or a student removed, nothing else leads to their draft.
view Drafts() {
  live unsent = drafts.on_other_screens()

  if @unsent.is_empty() { return }
  <section class="assignments">
    <h2>"Drafts that you haven't handed in"</h2>
    for draft in @unsent key draft.id {
      address = safe_href(draft.path) else panic("a draft is begun on one of our screens")
      <a class="card draft" href={address}>{opening_of(draft)}</a>
    }
  </section>
}

fn opening_of(draft: drafts.Summary) -> Text {
  text = draft.unshown.map(field => field.text.trim()).join(" ")
  if text.is_empty() { return "An empty draft" }
  if text.size <= 100 { text } else { "{text.first_bytes(100)}…" }
}
