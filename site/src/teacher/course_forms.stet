// The forms that set a course up.
import editing { Draft }
import router
import widgets/dialog
import /src/courses { Settings }
import ../layout { Field }

pub view NewCourseDialog(on.close) {
  var draft = Draft<Settings>.blank()

  <dialog.Dialog aria-label="A new course" on.close={on.close()}>
    <form
      edits={edit @draft}
      key={1}
      on.submit={
        id = await Server.courses.create(form)
        router.push("/teaching/{id}")
      }
    >
      <h2>"A new course"</h2>
      <SettingsFields settings={edit @draft}/>
      <footer>
        <button type="button" on.click={on.close()}>"Cancel"</button>
        <button class="primary">"Create course"</button>
      </footer>
    </form>
  </dialog.Dialog>
}

view SettingsFields(edit settings: Draft<Settings>) {
  <Field label="Course name" value={edit @settings.name} required/>
  <Field label="Term" value={edit @settings.term} placeholder="Spring term" required/>
  <Field
    label="Late days for each student"
    hint="Each one pushes a deadline back by 24 hours. They have to last the whole term."
    type="number"
    value={edit @settings.late_days}
    required
  />
}
