// Where a student enters a course's code. A teacher's link fills it in.
import router
import /src/my_courses
import ../layout { Field, Shell }

view JoinScreen(code: Text = "") at "/join" in Shell {
  <title>"Join a course"</title>
  <main class="flow narrow">
    <hgroup>
      <h1>"Join a course"</h1>
      <p>"Your teacher will see your name and your email address. Other students won't."</p>
    </hgroup>
    // allow(unchecked-edit): The code comes from the link, and replaces nothing.
    <form
      class="card"
      on.submit={
        id = await Server.my_courses.join(form)
        router.push("/courses/{id}")
      }
    >
      <Field
        label="Course code"
        name="code"
        value={code}
        placeholder="ABCD-2345"
        class="join-code"
        required
        autocomplete="off"
        autofocus
      />
      <button class="primary">"Join course"</button>
    </form>
  </main>
}
