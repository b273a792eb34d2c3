{"periods": [
  {"name": "H1", "sales": "sales.csv", "reserve": "20%",
   "advances": [{"author": "Di", "edition": "4", "amount": "5000.00"}]},
  {"name": "H2", "sales": "returns.csv", "reserve": "20%"},
  {"name": "H3", "sales": "autumn.csv"}
]}
