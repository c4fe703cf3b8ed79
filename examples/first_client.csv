name,tags,turnover,cash receipts,cost of goods,expenses,other income
Meera Stores,,8000000,2000000,6400000,800000,0
