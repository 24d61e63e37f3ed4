// What every level, quiz and homemade puzzle starts with. Quizzes are dealt from these lists, so a
// change to their order would change what a quiz's link opens.
import ./chart { Arrow, Chart }
import ./things { Thing }

// The regulars are always in the house, and the guests may join them.
pub const regulars: List<Thing> = [:homework, :dog, :vacuum, :sock]
pub const guests = Thing.all.filter(thing => not regulars.has(thing))

// These are arrows 1 and 2.
pub const usual_arrows: List<Arrow> = [
  Arrow { eater: :dog, meal: :homework },
  Arrow { eater: :vacuum, meal: :sock },
]

pub fn usual_chart() -> Chart {
  var chart = Chart()
  for arrow in usual_arrows { _ = chart.add(arrow) }
  chart
}
