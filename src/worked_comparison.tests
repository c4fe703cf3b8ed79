// These tests read the working as it's printed.
import sim
import ./client_file
import ./samples { any_client, any_schemes, book_of, header, printed }
import ./scheme_file

// Returns none if the client can use no scheme.
fn printed_working(book: Rulebook, client: Client) -> Text? {
  try printed(book, [client], 1).split_text("\n\n").first_where(part => part.starts_with("Working"))
}

fn working_for(schemes: Str, row: Str) -> Text? {
  book = scheme_file.parse(schemes)
  names = [header] + book.deductions
  printed_working(book, client_file.parse("{names.join(",")}\n{row}", book)[0])
}

const to_tens = """
  deductions: 80C

  scheme: Books
    profit: books
    allows: 80C up to 1,50,000
    bands: 5% above 2,50,000; 20% above 5,00,000
    cess: 4%
    round income: nearest 10
    round payable: nearest 10

  scheme: Presumptive
    like: Books
    profit: 8% of turnover
    allows: none
  """

test "a rounding has its line and its sign, even if only a later column needs it" {
  expect working_for(to_tens, "Kiran,,8000000,0,6900000,387655,0,49600") == """
    Working, in ₹           #1        #2
    Profit            7,12,345  6,40,000
    Deductions         -49,600         0
    Income rounding          5         0
    Taxable income    6,62,750  6,40,000
    Tax on the bands    45,050    40,500
    Cess                 1,802     1,620
    Tax rounding            -2         0
    Tax payable         46,850    42,120
    """

  expect working_for(to_tens, "Lata,,8000050,0,7000000,300050,0,0") == """
    Working, in ₹           #1        #2
    Profit            7,00,000  6,40,004
    Income rounding          0        -4
    Taxable income    7,00,000  6,40,000
    Tax on the bands    52,500    40,500
    Cess                 2,100     1,620
    Tax payable         54,600    42,120
    """
}

test "a loss has a line only if other income doesn't cover it" {
  expect working_for(to_tens, "Noor,,4000000,0,3800000,400000,50000,10000") == """
    Working, in ₹            #1        #2
    Profit            -2,00,000  3,20,000
    Other income         50,000    50,000
    Unused loss        1,50,000         0
    Taxable income            0  3,70,000
    Tax on the bands          0     6,000
    Cess                      0       240
    Tax payable               0     6,240
    """

  expect working_for(to_tens, "Om,,4000000,0,3800000,400000,200000,10000") == """
    Working, in ₹            #1        #2
    Profit            -2,00,000  3,20,000
    Other income       2,00,000  2,00,000
    Taxable income            0  5,20,000
    Tax on the bands          0    16,500
    Cess                      0       660
    Tax payable               0    17,160
    """
}

test "an unused loss and a rounding of tax have their lines if only a later column needs them" {
  schemes = "scheme: A\nprofit: 8% of turnover\nbands: 10% above 0\n"
    + "scheme: B\nlike: A\nprofit: books\n"
    + "scheme: C\nlike: A\nround payable: up 10"
  expect working_for(schemes, "A,,1000,0,0,1300,40") == """
    Working, in ₹      #1    #2   #3
    Profit             80  -300   80
    Other income       40    40   40
    Unused loss         0   260    0
    Taxable income    120     0  120
    Tax on the bands   12     0   12
    Tax rounding        0     0    8
    Tax payable        12     0   20
    """
}

test "a rounding can be a column's widest amount" {
  schemes = "scheme: A\nprofit: books\nbands: none\nround income: down 1,000"
  expect working_for(schemes, "A,,999,0,0,0,0") == """
    Working, in ₹       #1
    Profit             999
    Income rounding   -999
    Taxable income       0
    Tax on the bands     0
    Tax payable          0
    """
}

test "rounding at the other four steps stays in their own amounts" {
  coarse = """
    scheme: Coarse
      profit: 8% of turnover
      bands: 30% above 2,50,000
      surcharge: 10% above 5,00,000
      cess: 4%
      round profit: down 100
      round income: up 1,000
      round band tax: up 1,000
      round surcharge: down 1,000
      round cess: up 100
      round payable: down 1,000
    """
  expect working_for(coarse, "Padma,,9876543,0,0,0,1234") == """
    Working, in ₹           #1
    Profit            7,90,100
    Other income         1,234
    Income rounding        666
    Taxable income    7,92,000
    Tax on the bands  1,63,000
    Surcharge           16,000
    Cess                 7,200
    Tax rounding          -200
    Tax payable       1,86,000
    """
}

test "a working that needs none of those lines has none, and a closed scheme adds none" {
  schemes = """
    tags: resident; senior

    scheme: Old
      requires: resident
      excludes: senior
      profit: books
      bands: 5% above 2,50,000; 20% above 5,00,000

    scheme: Old for seniors
      like: Old
      requires: resident; senior
      excludes: none
      bands: 5% above 3,00,000; 20% above 5,00,000
    """
  expect working_for(schemes, "Meena,resident; senior,4000000,0,3000000,400000,0") == """
    Working, in ₹           #2
    Profit            6,00,000
    Taxable income    6,00,000
    Tax on the bands    30,000
    Tax payable         30,000
    """

  rounded = schemes + "\nscheme: Closed\nlike: Old\nround income: up 7\nround payable: up 7"
  row = "Meena,resident; senior,4000000,0,3000000,400000,0"
  expect working_for(rounded, row) == working_for(schemes, row)
}

test "a client with a calculator finds that every column adds up" (_seed: u32) {
  most = sim.one_of([60, 5000, 1_000_000])
  working = printed_working(book_of(any_schemes(most)), any_client(most)) else return
  lines = working.lines()
  var sums = List.filled(lines[0].count("#"), 0)
  for line in lines[1..] {
    amounts = line[label_width..].words()
      .map(word => { word.replace(",", "").to_int() else panic("it's an amount") })

    if line.starts_with("Taxable income") or line.starts_with("Tax payable") {
      expect amounts == sums
      sums.fill(0)
    } else {
      for i, amount in amounts { sums[i] += amount }
    }
  }

  expect lines[lines.size - 1].starts_with("Tax payable") and working.contains("\nTaxable income")
}
