import json { Json }

data Form { title: Title = "Gym", question: Title = "Why?", name: UserName = "Ann" }

Form is Json

test "invisible text is refused in the same words as blank text" {
  field = RequiredField.all[each(0..RequiredField.all.size)]
  expect check_shows("\u{200e}", field) fails invisible
    and json.decode<Form>("\{\"{field.name}\":\" \"}") fails blank
    and blank.reason == invisible.message
}
