# Made-up rules, in amounts for a year.

benefit cash_aid
  add 3000 + 1500 * children
  withdraw 50% of earnings above 2400

benefit food_aid
  only if earnings + cash_aid <= 130% of poverty_line
  add 2400 * (adults + children)
  withdraw 24% of (earnings + cash_aid) above 2000

benefit housing_aid
  add rent
  cap 9000
  withdraw 30% of (earnings + cash_aid)

benefit school_meals
  only if food_aid > 0
  add 700 * children

benefit child_credit
  add 2000 * children
  withdraw 40% of earnings above 20000

tax income_tax
  add 10% of earnings above 12000
  add 12% of earnings above 40000

tax health_premium
  add 1200 * adults if earnings >= 45000

measure poverty_line
  add 10000 + 5000 * (adults + children)
