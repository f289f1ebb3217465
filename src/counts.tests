import test_tabs { css }
import server/scenarios
import ./classroom { poetry }
import ./main { play }
import ./screens { open_piece }

with scenarios

test "a student and their teacher are both given the words and the characters" with test_tabs {
  (text, count) = each(
    ("one\u{a0}two\u{a0}three\u{a0}four", "4 words, 18 characters"),
    ("古池や蛙飛び込む水の音。".repeat(200), "1 word, 2,400 characters"),
    ("🍂", "1 word, 1 character"),
    (" a\u{3000}b\u{202f}c\u{2003}\u{2003}d\u{2028}e\u{301}\n", "5 words, 13 characters"),
    ("🍂 ".repeat(50_000), "50,000 words, 100,000 characters"),
  )
  play(() => {
    course = poetry()
    (ann, ode) = (course.enroll("Ann"), course.post("Ode"))
    tab = ann.open_tab("/courses/{course.id}/{ode}")
    tab.paste("Text to hand in", text)
    expect tab.texts(css("form .hint")) == [count]
    for label in ["Hand in", "Yes, hand it in"] { tab.click(label) }
    expect open_piece(course, "Ann", ode).has_text(css("hgroup"), "· {count}")
  })
}

test "an empty form has 0 words and 0 characters" with test_tabs {
  play(() => {
    course = poetry()
    tab = course.enroll("Ann").open_tab("/courses/{course.id}/{course.post("Ode")}")
    expect tab.is_visible("0 words, 0 characters")
  })
}
