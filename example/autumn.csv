edition,chapter,copies,receipts
4,,1000,39990.00
