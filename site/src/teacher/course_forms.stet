// The forms that set a course up.
import editing { Draft }
import router
import widgets/dialog
import widgets/toasts
import /src/courses { Settings }
import ../layout { Field }
import ./course_layout { CourseLayout }

pub view NewCourseDialog(on.close) {
  var draft = Draft<Settings>.blank()

  <dialog.Dialog aria-label="A new course" on.close={on.close()}>
    <form
      edits={edit @draft}
      key={1}
      on.submit={
        id = await Server.courses.create(form)
        router.push("/teaching/{id}")
      }
    >
      <h2>"A new course"</h2>
      <SettingsFields settings={edit @draft}/>
      <footer>
        <button type="button" on.click={on.close()}>"Cancel"</button>
        <button class="primary">"Create course"</button>
      </footer>
    </form>
  </dialog.Dialog>
}

view SettingsScreen(course_id: Text) at "/teaching/{course_id}/settings" in CourseLayout {
  live course = await Server.courses.get(course_id)
  var draft = Draft.of(@course.settings)

  <form
    edits={edit @draft}
    key={course_id}
    on.submit={
      await Server.courses.update(course_id, form)
      toasts.show("The settings have been saved.", kind: :success)
    }
  >
    <SettingsFields settings={edit @draft}/>
    <button>"Save settings"</button>
  </form>
}

view SettingsFields(edit settings: Draft<Settings>) {
  <Field label="Course name" value={edit @settings.name} required/>
  <Field label="Term" value={edit @settings.term} placeholder="Spring term" required/>
  <Field
    label="Late days for each student"
    hint="Each one pushes a deadline back by 24 hours. They have to last the whole term."
    type="number"
    value={edit @settings.late_days}
    required
  />
}
