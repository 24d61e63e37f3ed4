// Everything that can eat or be eaten. The rows are in pecking order, which settles every tie.
pub table Thing | title: Str | fits_flaps: Bool | wades: Bool {
  homework      | "Homework" | true             | false
  dog           | "Dog"      | false            | true
  vacuum        | "Vacuum"   | false            | false
  sock          | "Sock"     | true             | true
  cat           | "Cat"      | true             | false
  sandwich      | "Sandwich" | true             | false
  duck          | "Duck"     | true             | true
  grandpa       | "Grandpa"  | false            | true
}

// Ties are settled by comparing the rows' numbers, so moving a row would change the rules.
pub proof fn pecking_order_is_fixed() {
  claim Thing.all == [:homework, :dog, :vacuum, :sock, :cat, :sandwich, :duck, :grandpa]
}
