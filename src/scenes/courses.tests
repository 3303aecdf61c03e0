// Courses, and who is enrolled in them.
import keys
import server/scenarios
import ./helpers/school {
  add_course, add_fall, add_person, add_teacher, enroll, post_course, registrar, server_keys,
  with_server,
}

with scenarios
with Keys, keys.KeyChecks = server_keys()

test "a student sees only their own courses, and only while they're enrolled" {
  with_server(() => {
    (ann, fall) = (add_teacher("ann"), add_fall())
    (biology, chemistry) = (add_course(ann, fall), add_course(ann, fall, "Chemistry"))
    (sam, _) = (enroll(ann, biology, "sam"), enroll(ann, chemistry, "tia"))
    expect ann.get("/courses").int_at("items.size") == 2
    expect ann.get("{biology}/students").json_at("items") == `[{"id":3,"name":"sam"}]`
    expect sam.client.get("/courses").int_at("items.size") == 1
    expect sam.client.get(biology).text_at("title") == "Biology"
    expect sam.client.get(chemistry).status() == 404

    expect ann.delete("{biology}/students/{sam.id}").status() == 204
    expect sam.client.get("/courses").int_at("items.size") == 0
    expect sam.client.get(biology).status() == 404
  })
}

test "only its teacher changes a course" {
  with_server(() => {
    (ann, bo, fall) = (add_teacher("ann"), add_person("bo", "teacher"), add_fall())
    course = add_course(ann, fall)
    sam = enroll(ann, course, "sam")
    expect post_course(sam.client, fall).status() == 403
    expect post_course(registrar(), fall).status() == 403
    expect post_course(ann, fall + 1).status() == 422
    expect ann.put("{course}/students/{bo.id}", "").status() == 404

    expect sam.client.patch(course, `{"title":"Recess"}`).status() == 403
    expect bo.client.patch(course, `{"title":"Recess"}`).status() == 404
    expect ann.patch(course, `{"meets_on":[]}`).status() == 400
    expect ann.patch(course, `{"meets_on":["friday"]}`).status() == 204
    expect ann.get(course).json_at("meets_on") == `["friday"]`

    expect registrar().delete("/terms/{fall}").status() == 409
    expect ann.delete(course).status() == 204
    expect ann.get(course).status() == 404
  })
}
