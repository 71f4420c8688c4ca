{"id":"a5","day":"2027-01-07","bids":[{"ad":"boots","advertiser":"ann","amount":5,"quality":2,"placement":{"slot":1,"minimum_price":0.5,"price":2.007}},{"ad":"pills","advertiser":"scam","amount":4.014,"quality":1},{"ad":"tea","advertiser":"bob","amount":3,"quality":1}]}
