# An illustration, modelled on India's rules for individuals in 2025-26. It leaves things out, so
# check it against the law before you advise anyone.

tags: resident; senior; opted-out
deductions: 80C; 80D; home loan; donations

scheme: New regime, books
  requires: resident
  profit: books
  bands: 5% above 4,00,000; 10% above 8,00,000; 15% above 12,00,000; 20% above 16,00,000; 25% above 20,00,000; 30% above 24,00,000
  rebate: 60,000 if income is at most 12,00,000; with relief
  surcharge: 10% above 50,00,000; 15% above 1,00,00,000; 25% above 2,00,00,000; with relief
  cess: 4%
  round income: nearest 10
  round payable: nearest 10

scheme: New regime, presumptive
  like: New regime, books
  excludes: opted-out
  turnover limit: 2,00,00,000; 3,00,00,000 if cash is at most 5%
  profit: 8% of cash and 6% of digital

scheme: Old regime, books
  requires: resident
  excludes: senior
  profit: books
  allows: 80C up to 1,50,000; 80D up to 25,000; home loan up to 2,00,000; donations
  bands: 5% above 2,50,000; 20% above 5,00,000; 30% above 10,00,000
  rebate: 12,500 if income is at most 5,00,000
  surcharge: 10% above 50,00,000; 15% above 1,00,00,000; 25% above 2,00,00,000; 37% above 5,00,00,000; with relief
  cess: 4%
  round income: nearest 10
  round payable: nearest 10

scheme: Old regime, presumptive
  like: Old regime, books
  excludes: senior; opted-out
  turnover limit: 2,00,00,000; 3,00,00,000 if cash is at most 5%
  profit: 8% of cash and 6% of digital

scheme: Old regime for seniors, books
  like: Old regime, books
  requires: resident; senior
  excludes: none
  allows: 80C up to 1,50,000; 80D up to 50,000; home loan up to 2,00,000; donations
  bands: 5% above 3,00,000; 20% above 5,00,000; 30% above 10,00,000

scheme: Old regime for seniors, presumptive
  like: Old regime for seniors, books
  excludes: opted-out
  turnover limit: 2,00,00,000; 3,00,00,000 if cash is at most 5%
  profit: 8% of cash and 6% of digital
