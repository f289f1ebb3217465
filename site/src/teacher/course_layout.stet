// The heading and the tabs over a teacher's screens for one course.
import icons { Icon }
import router
import widgets/tabs
import /share/late_days { in_words }
import /src/courses
import ../direction { sealed_off }
import ../layout { Shell }

table Section | label: Str {
  assignments | "Assignments"
  due         | "Still due"
  students    | "Students"
  settings    | "Settings"
}

pub view CourseLayout(course_id: Text, children: view()) at "/teaching/{course_id}" in Shell {
  live course = await Server.courses.get(course_id)
  live settings = @course.settings
  live section = Section.from_name(router.segments().last() else "") else :assignments

  fn open(chosen: Section) {
    if chosen is :assignments { return router.push("/teaching/{course_id}") }
    router.push("/teaching/{course_id}/{chosen.name}")
  }

  <title>{@settings.name}</title>
  <main class="flow">
    <header>
      <hgroup>
        <h1>{@settings.name}</h1>
        <p>
          "{sealed_off(@settings.term)} · {@course.students.with_noun("student", "students")} · {in_words(@settings.late_days)} each"
        </p>
      </hgroup>
      <a class="button primary" href="/teaching/{course_id}/new">
        <Icon name={icons.plus}/>"New assignment"
      </a>
    </header>
    <tabs.Tabs
      id="sections"
      aria-label="Sections"
      items={Section.all}
      selected={@section}
      on.select={open(value)}
    >
      view label(tab) { {tab.label} }
    </tabs.Tabs>
    <tabs.Panel id="sections" class="stack">children()</tabs.Panel>
  </main>
}
