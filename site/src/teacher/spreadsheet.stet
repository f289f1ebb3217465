// The course's record as a spreadsheet, for a teacher's gradebook.
import browser
import csv
import icons { Icon }
import locale
import /share/points { in_figures }
import /src/progress { MarkedPiece, StudentPiece }
import ../words

pub view DownloadButton(course_id: Text, course_name: Text) {
  fn download() {
    pieces = await Server.progress.all_pieces(course_id)
    Files.download(File([as_csv(pieces)], "{course_name}.csv"))
  }

  <button on.click={await download()}><Icon name={icons.download}/>"Spreadsheet"</button>
}

fn as_csv(pieces: [MarkedPiece]) -> Text {
  var sheet = csv.Writer.for_people(',', [:words, :words, :words])
  sheet.write_row([
    "Student", "Email", "Assignment", "Status", "Deadline", "Handed in", "Late days", "Mark",
    "Out of",
  ])
  for MarkedPiece { piece, counted, .. } in pieces {
    StudentPiece { name, email, title, out_of, standing, .. } = piece
    sheet.write_row([
      name,
      email,
      title,
      words.status(standing.status),
      locale.date_time(standing.deadline),
      standing.handed_in_at.map(at => locale.date_time(at)) else "",
      "{standing.days}",
      counted.map(it => in_figures(it)) else "",
      "{out_of}",
    ])
  }

  "\u{feff}{sheet.take_text()}"  // Excel needs that mark to read accented letters.
}
