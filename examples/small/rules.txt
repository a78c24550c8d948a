benefit aid
  add 300 * children
  only if earnings < 1000

tax income_tax
  add 10% of earnings
