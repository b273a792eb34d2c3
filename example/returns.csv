edition,chapter,copies,receipts
3,,-300,-8997.00
4,,200,7998.00
4,Basics,10,49.90
