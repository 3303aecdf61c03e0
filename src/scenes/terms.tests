// Terms, and their holidays.
import keys
import server/scenarios
import ./helpers/school {
  add_fall, add_teacher, post_term, registrar, server_keys, set_holiday, with_server,
}

with scenarios
with Keys, keys.KeyChecks = server_keys()

test "only the registrar sets terms and holidays" {
  with_server(() => {
    (ann, fall) = (add_teacher("ann"), add_fall())
    expect ann.get("/terms").text_at("items.0.ends_on") == "2026-09-27"
    expect ann.get("/terms/{fall}/holidays").text_at("0.day") == "2026-09-07"

    expect post_term(ann, "2027-01-01", "2027-02-01").status() == 403
    expect ann.delete("/terms/{fall}").status() == 403
    expect ann.put("/terms/{fall}/holidays/2026-09-08", `{"name":"Mine"}`).status() == 403
    expect ann.delete("/terms/{fall}/holidays/2026-09-07").status() == 403

    expect set_holiday(fall, "2026-09-07").status() == 204
    expect registrar().delete("/terms/{fall}/holidays/2026-09-07").status() == 204
    expect ann.get("/terms/{fall}/holidays").body == "[]"
    expect registrar().delete("/terms/{fall}").status() == 204
    expect ann.get("/terms/{fall}/holidays").status() == 404
  })
}

test "a term lasts from one day to two years, and its holidays are inside it" {
  with_server(() => {
    expect post_term(registrar(), "2027-01-02", "2027-01-01").status() == 400
    expect post_term(registrar(), "2027-01-01", "2027-01-01").status() == 201
    expect post_term(registrar(), "2027-01-01", "2028-12-31").status() == 201
    expect post_term(registrar(), "2027-01-01", "2029-01-01").status() == 400
    expect post_term(registrar(), "9999-12-01", "9999-12-31").status() == 201
    expect post_term(registrar(), "0000-01-01", "0000-02-01").status() == 400

    fall = add_fall()
    for day in ["2026-08-30", "2026-09-28"] { expect set_holiday(fall, day).status() == 422 }
    for day in ["2026-08-31", "2026-09-27"] { expect set_holiday(fall, day).status() == 204 }
  })
}
