name,present scheme,present tax,cheapest scheme,cheapest tax,saving,action,turnover from,turnover to,80C from,80C to,80D from,80D to,home loan from,home loan to,donations from,donations to
Asha Kirana Stores,"New regime, books",99840,"New regime, presumptive",78000,21840,keep,17409636,18253160,,,,,,,,327715
Bashir Mobiles,"Old regime, presumptive",257400,"New regime, presumptive",151840,105560,change,,30000000,,,,,,,,418475
Chitra Textiles,"Old regime, books",,"Old regime for seniors, books",1212640,,must change,31668337,34517296,,,,,6526,,6526,
Deepa Hardware,,,"New regime, books",0,,choose,,9558198,,,,,,,,
Eastern Exports,"New regime, books",,,,,no scheme,,,,,,,,,,
