// The schemes and clients that more than one of these files uses.

pub const books_or_flat = """
  tags: resident
  deductions: gifts

  scheme: Books
    requires: resident
    profit: books
    bands: 10% above 0

  scheme: Flat
    requires: resident
    turnover limit: 12,00,000
    profit: 8% of turnover
    allows: gifts
    bands: 10% above 0
  """

pub const tiers = """
  tags: trader; farmer; maker

  scheme: Tiers
    requires: trader
    turnover limit: 30,00,000 if cash is at most 0.5%; 10,00,000 if cash is at most 100%; 20,00,000 if cash is at most 33.40%
    profit: 10% of turnover
    bands: 10% above 0

  scheme: Small farm
    like: Tiers
    requires: farmer
    turnover limit: 50,00,000

  scheme: No limit
    like: Tiers
    requires: maker
    turnover limit: none
  """

pub const asha = "Asha,resident,18000000,9000000,15300000,1300000,40000,150000,25000,,"
