import ./setup { read_places }

fn gulp(eater: Thing, meal: Thing) -> Event { Event { kind: :gulp, eater, meal } }
fn pop(eater: Thing, meal: Thing) -> Event { Event { kind: :pop, eater, meal } }

expect account_of([gulp(:dog, :homework), pop(:dog, :homework), gulp(:homework, :dog)])
  == "I can explain. The dog ate my homework. Then my homework bit back and ate the dog."

expect account_of([gulp(:grandpa, :duck), pop(:grandpa, :duck), gulp(:grandpa, :duck)])
  == "I can explain. Grandpa ate the duck. Then Grandpa coughed up the duck. After that, Grandpa ate the duck again."

test "the ending owns up to the state of the homework" {
  var places = read_places("homework a1, dog a1, cat a1")
  expect ending([gulp(:dog, :cat)], places) == "Anyway, here it is."
  places.swallow(:homework, :cat)
  places.swallow(:homework, :dog)
  expect ending([gulp(:dog, :homework)], places)
    == "Anyway, here it is, only slightly damp. P.S. It still contains the dog and the cat."
}
