// A client's figures for one year.
import ./money { Figure }

pub data Figures {
  turnover: Figure,
  cash_receipts: Figure = 0,  // the part of the turnover that came in cash
  cost_of_goods: Figure = 0,
  expenses: Figure = 0,
  other_income: Figure = 0,
  deductions: List<Figure> = [],  // in the order that the schemes file names them
} where cash_receipts <= turnover
