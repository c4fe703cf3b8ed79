scheme: Books
  profit: books
  bands: 10% above 4,00,000

scheme: Presumptive
  turnover limit: 1,00,00,000
  profit: 8% of turnover
  bands: 10% above 4,00,000
