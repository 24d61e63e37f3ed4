import ./examples { circle, circle_at_par, full_house, usual_excuse }

fn is_won_by(layout: Layout, numbers: [Int]) -> Bool {
  routes = Routes(layout.home.house())
  var position = layout.start() else panic("it has no start")
  for number in numbers { position = position.after(routes, number - 1) }
  position.is_won(routes.house)
}

expect is_won_by(circle(), circle_at_par)
expect is_won_by(full_house(homework: "f4"), [9, 8, 1, 7, 2, 1, 1])
expect not is_won_by(usual_excuse(homework: "b3"), [1, 2, 2])
