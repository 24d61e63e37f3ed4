const dog_eats_homework = Arrow { eater: :dog, meal: :homework }

test "reversing one arrow leaves the others alone" {
  var chart = Chart()
  expect chart.add(dog_eats_homework)
  expect chart.add(Arrow { eater: :vacuum, meal: :sock })
  chart.reverse(0)
  expect chart.lets_eat(:homework, :dog) and not chart.lets_eat(:dog, :homework)
  expect chart.lets_eat(:vacuum, :sock) and not chart.lets_eat(:sock, :vacuum)
}

test "two things are joined at most once, and nothing is joined to itself" {
  var chart = Chart()
  expect chart.add(dog_eats_homework)
  expect not chart.add(dog_eats_homework)
  expect not chart.add(dog_eats_homework.reversed())
  expect not chart.add(Arrow { eater: :cat, meal: :cat })
  expect chart.arrows == [dog_eats_homework]
}
