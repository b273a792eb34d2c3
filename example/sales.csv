edition,chapter,copies,receipts
4,,1200,47988.00
4,Tools,85,424.15
3,,40,1199.60
4,,-15,-599.85
