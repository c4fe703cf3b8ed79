name,tags,turnover,cash receipts,cost of goods,expenses,other income,present scheme,80C,80D,home loan,donations
Asha Kirana Stores,resident,"1,80,00,000","90,00,000","1,53,00,000","13,00,000","40,000","New regime, books","1,50,000","25,000",,
Bashir Mobiles,resident,"2,85,00,000","10,00,000","2,42,00,000","16,00,000",0,"Old regime, presumptive","1,00,000",,"1,80,000",
Chitra Textiles,resident; senior; opted-out,"3,20,00,000","80,00,000","2,40,00,000","29,00,000","20,000","Old regime, books","1,50,000","50,000","2,00,000","2,00,000"
Deepa Hardware,resident,"90,00,000","60,00,000","70,00,000","9,00,000",0,,"1,50,000",,,
Eastern Exports,,"90,00,000",0,"70,00,000","9,00,000",0,"New regime, books",,,,
