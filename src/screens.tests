// What scenes do and read on the page. classroom.tests has what they send straight to the server.
import test_tabs { BrowserTab, css }
import server/scenarios { TestClient }
import ./classroom { Classroom }

pub fn open_edit_form(course: Classroom, id: Str) -> BrowserTab {
  course.teacher.open_tab("/teaching/{course.id}/assignments/{id}/edit")
}

pub fn open_list(course: Classroom, id: Str) -> BrowserTab {
  course.teacher.open_tab("/teaching/{course.id}/assignments/{id}")
}

pub fn open_piece(course: Classroom, name: Str, id: Str, browser: Str = "desk") -> BrowserTab {
  address = "/teaching/{course.id}/assignments/{id}/work/{course.id_of(name)}"
  course.teacher.open_tab(address, browser: browser)
}

pub fn save_typed(desk: BrowserTab, typed: Str, button: Str = "Save") {
  desk.type("Mark", typed)
  desk.click(button)
}

// Gives the open question's title and detail, or nothing if there isn't one.
pub fn question(tab: BrowserTab) -> List<Text> { tab.texts(css("dialog :is(h2, p)")) }

// Gives each row's mark and then its state.
pub fn listed_marks(desk: BrowserTab) -> List<Text> {
  desk.texts(css("td:is(:nth-child(5), :nth-child(6))"))
}

// Gives the mark, any label and any comment on the assignment's screen. The course's has to agree.
pub fn mark_shown(course: Classroom, student: TestClient, id: Str) -> List<Text> {
  tab = student.open_tab("/courses/{course.id}")
  listed = tab.texts(css("[href$='{id}'] .score > *"))
  tab.visit("/courses/{course.id}/{id}")
  expect tab.texts(css(".score > *")) == listed
  shown = tab.texts(css(".score > *, .comment"))
  tab.close()
  shown
}

// Gives the total on the student's screen, or "". The teacher's list of students has to agree.
pub fn total_shown(course: Classroom, student: TestClient, name: Str) -> Text {
  tab = student.open_tab("/courses/{course.id}")
  desk = course.teacher.open_tab("/teaching/{course.id}/students")
  total = tab.texts(css(".total dd")).join("")
  row = desk.texts(css(".person b")).find(name) else panic("they aren't listed")
  expect desk.texts(css("td:nth-child(6)"))[row] == total
  for opened in [tab, desk] { opened.close() }
  total
}

// Gives each row after the headings, without its quotes.
pub fn spreadsheet(course: Classroom) -> List<Text> {
  desk = course.teacher.open_tab("/teaching/{course.id}/students")
  desk.click("Spreadsheet")
  sheet = desk.downloads().last()?.text() else panic("nothing was downloaded")
  desk.close()
  sheet.replace(`"`, "").lines()[1..].map(row => Text(row))
}

// Gives the last two cells of each row.
pub fn spreadsheet_marks(course: Classroom) -> List<Text> {
  spreadsheet(course).map(row => {
    cells = row.split(',').list()
    cells[cells.size - 2..].join(",")
  })
}
