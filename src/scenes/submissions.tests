// Students' work: who sees it, and when it may change.
import json
import keys
import server/db
import server/scenarios { wait }
import server/test_db
import ./helpers/class { Class, Grade, add_class, add_class_with_drafts, grade, submit }
import ./helpers/replies { column }
import ./helpers/school { add_person, enroll, registrar, server_keys, with_server }

with scenarios
with Keys, keys.KeyChecks = server_keys()

test "work and grades are seen only by their student and the teacher" {
  with_server(() => {
    Class { ann, essay, sam, tia, .. } = add_class()
    expect submit(sam, essay, "By Sam") == 204
    expect ann.put("{essay}/submission", `{"body":"By Ann"}`).status() == 403
    expect submit(add_person("uma", "student"), essay, "By Uma") == 404
    expect tia.client.get("{essay}/submission").status() == 404
    expect tia.client.get("{essay}/submissions").status() == 403

    for work in ["A draft", "By Tia"] { expect submit(tia, essay, work) == 204 }
    expect grade(sam.client, essay, sam, Grade { points: 9, feedback: "Superb" }).status() == 403
    expect grade(ann, essay, sam, Grade { points: 9, feedback: "Good" }).status() == 204
    expect sam.client.get("{essay}/submission").int_at("points") == 9
    expect tia.client.get("{essay}/submission").json_at("points") == "null"
    expect column(ann.get("{essay}/submissions"), "items", "body") == ["By Sam", "By Tia"]
  })
}

// The test of access lets staff see anything, so this covers the registrar.
test "a registrar sees no course, work or grade with their own token" {
  with_server(() => {
    Class { ann, course, essay, sam, .. } = add_class()
    expect submit(sam, essay, "By Sam") == 204
    for staff in [registrar(), add_person("reg", "registrar").client] {
      expect staff.get("/courses").json_at("items") == "[]"
      for path in [course, "{course}/outline", "{course}/students", essay, "{essay}/submissions"] {
        expect ann.get(path).status() == 200 and staff.get(path).status() == 404
      }

      expect grade(staff, essay, sam, Grade { points: 9, feedback: "Poor" }).status() == 404
    }
  })
}

test "submissions are listed a page at a time, in the order of their students' accounts" {
  with_server(() => {
    Class { ann, course, essay, sam, tia, .. } = add_class()
    uma = enroll(ann, course, "uma")
    for (student, work) in [(uma, "By Uma"), (tia, "By Tia"), (sam, "By Sam")] {
      expect submit(student, essay, work) == 204
      wait(1s)
    }

    first = ann.get("{essay}/submissions?limit=2")
    expect column(first, "items", "body") == ["By Sam", "By Tia"]
    last = ann.get("{essay}/submissions?limit=2&after={first.text_at("next")}")
    expect column(last, "items", "body") == ["By Uma"]
    expect json.parse(last.body).at("next").opt_text() is none
  })
}

test "graded work can't be replaced, and no work is deleted" {
  with_server(() => {
    Class { ann, course, essay, sam, .. } = add_class()
    expect grade(ann, essay, sam, Grade { points: 9, feedback: "Good" }).status() == 404
    expect submit(sam, essay, "By Sam") == 204
    expect grade(ann, essay, sam, Grade { points: 9, feedback: "Good" }).status() == 204
    expect submit(sam, essay, "Better") == 409
    expect ann.delete(essay).status() == 409 and ann.delete(course).status() == 409
    expect ann.delete("{course}/students/{sam.id}").status() == 204
    expect column(ann.get("{essay}/submissions"), "items", "body") == ["By Sam"]
  })
}

test "the database itself refuses to change work without giving it a later time" {
  with_server(() => {
    Class { essay, sam, .. } = add_class()
    expect submit(sam, essay, "first") == 204
    with db.Pool = db.new_pool(), db.Db = test_db.of_scene() {
      expect db.execute("update submission set body = 'second'") fails e and e.status == 500
      expect db.execute("update submission set submitted_at = submitted_at - {1s}") fails e
        and e.status == 500
      expect db.execute(
        "update submission set body = 'second', submitted_at = submitted_at + {1us}"
      ) == 1
    }
  })
}

test "the database itself refuses to change work along with its grade" {
  with_server(() => {
    Class { ann, essay, sam, .. } = add_class_with_drafts()
    expect grade(ann, essay, sam, Grade { points: 9, feedback: "Good" }).status() == 204
    with db.Pool = db.new_pool(), db.Db = test_db.of_scene() {
      expect db.execute("update submission set points = null, submitted_at = now() + {1h}") fails e
        and e.status == 500
      expect db.execute(
        "update submission set feedback = '', body = '', submitted_at = now() + {1h}"
      ) fails e and e.status == 500
      expect db.execute("update submission set points = null, feedback = ''") == 2
    }
  })
}
