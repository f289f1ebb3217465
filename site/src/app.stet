// The page. A screen only has its address if its file is imported here.
import calls { CallError }
import site
import ./layout { Layout }
import ./account_screen
import ./home_screen
import ./people_screen
import ./reset_screens
import ./student/assignment_screen
import ./student/course_screen
import ./student/join_screen
import ./teacher/assignment_forms
import ./teacher/assignments_screen
import ./teacher/course_forms
import ./teacher/due_screen
import ./teacher/reading_screen
import ./teacher/report_screen
import ./teacher/students_screen
import ./welcome { Welcome }

// `erase_unsent_at_sign_out` is left off on purpose, and signing_out.stet says why.
const config = site.Config {}

// This takes a screen's place if there's no such address, or if a query that the screen awaits is
// refused.
view ErrorPage(error: CallError) at else in Layout {
  // If a session has just ended, the layout is already offering a sign-in.
  if error.kind is :signed_out and not Server.session_ended {
    <Welcome/>
  } else {
    <main class="flow narrow">
      <h1>{error.message}</h1>
      <a href="/">"Go to your courses"</a>
    </main>
  }
}
