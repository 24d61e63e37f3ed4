expect [5, 6, 7, 9, 10].map(reversals => grade_for(reversals, 5))
  == [:top, :good, :fair, :fair, :pass]
