// One assignment in a student's list.
import /src/my_courses { ListedPiece }
import ../direction { sealed_off }
import ../parts { DateTile, DaysBadges, MovedNotice, ReturnedMark, TimeLeft }
import ../words

pub view PieceRow(course_id: Str, piece: ListedPiece, course_name: Str? = none) {
  standing = piece.standing

  <a class="assignment card" href="/courses/{course_id}/{piece.id}">
    <DateTile at={standing.handed_in_at else standing.deadline}/>
    <div>
      <h3>{piece.title}</h3>
      <p class="muted">
        if course_name is some(name) { "{sealed_off(name)} · " }
        if standing.handed_in_at is some(at) {
          "Handed in {words.when(at)}"
        } else if standing.status is :open {
          "Due {words.when(standing.deadline)} · " <TimeLeft until={standing.deadline}/>
        } else {
          "Was due {words.when(standing.deadline)}"
        }
      </p>
      <MovedNotice standing={standing} moved_from={piece.moved_from}/>
      if piece.score is some(score) { <ReturnedMark score={score}/> }
    </div>
    <DaysBadges standing={standing}/>
  </a>
}
