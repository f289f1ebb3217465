// The screens where a teacher writes an assignment.
import calls { Edit }
import editing { Draft }
import form_state
import locale
import router
import /src/assignments { Details }
import /src/progress
import ../direction { sealed_off }
import ../layout { Field, Shell }
import /src/courses
import ./move_question { may_move }

view NewAssignmentScreen(course_id: Text) at "/teaching/{course_id}/new" in Shell {
  live course = await Server.courses.get(course_id)
  var draft = Draft<Details>.blank()

  <title>"New assignment"</title>
  <main class="flow narrow">
    <hgroup><h1>"New assignment"</h1><p>{sealed_off(@course.settings.name)}</p></hgroup>
    <form
      class="card"
      edits={edit @draft}
      key={course_id}
      on.submit={
        _ = await Server.assignments.post(course_id, form)
        router.push("/teaching/{course_id}")
      }
    >
      <DetailsFields details={edit @draft}/>
      <footer>
        <button type="button" on.click={router.push("/teaching/{course_id}")}>"Cancel"</button>
        <button class="primary">"Post assignment"</button>
      </footer>
    </form>
  </main>
}

view EditAssignmentScreen(
  course_id: Text,
  id: Text,
) at "/teaching/{course_id}/assignments/{id}/edit" in Shell {
  live report = await Server.progress.report(course_id, id)
  var draft = Draft.of(@report.summary.details)

  fn leave() { router.push("/teaching/{course_id}/assignments/{id}") }

  fn save(change: Edit<Details>) {
    if not await may_move(course_id, id, form_state.typed(change)) { return }
    _ = await Server.assignments.update(course_id, id, change)
    leave()
  }

  <title>"Edit assignment"</title>
  <main class="flow narrow">
    <hgroup>
      <h1>"Edit assignment"</h1>
      <p>
        "If you move the deadline, reserved days move with it, and students get back any days that they no longer needed."
      </p>
    </hgroup>
    <form class="card" edits={edit @draft} key={id} on.submit={await save(form)}>
      <DetailsFields details={edit @draft}/>
      <footer>
        <button type="button" on.click={leave()}>"Cancel"</button>
        <button class="primary">"Save changes"</button>
      </footer>
    </form>
  </main>
}

view DetailsFields(edit details: Draft<Details>) {
  <Field label="Title" value={edit @details.title} required/>
  <label>
    "Instructions" <textarea class="tall" value={edit @details.instructions}></textarea>
  </label>
  <Field
    label="Deadline"
    hint="In your time zone, {locale.zone_name() else "UTC"}. Students see it in theirs."
    type="datetime-local"
    value={edit @details.due}
    required
  />
  <Field
    label="Most late days allowed"
    hint="Leave this blank for no limit, or enter 0 for a deadline that can't be pushed back."
    type="number"
    value={edit @details.limit}
  />
  <Field
    label="Out of"
    hint="The highest mark that it can get. Students see this."
    type="number"
    value={edit @details.out_of}
    required
  />
}
