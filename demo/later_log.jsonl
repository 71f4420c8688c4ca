{"id":"a3","day":"2027-01-05","bids":[{"ad":"tea","advertiser":"bob","amount":3,"quality":1,"placement":{"slot":1,"minimum_price":0.5,"price":2}},{"ad":"pills","advertiser":"scam","amount":2,"quality":1,"placement":{"slot":2,"minimum_price":0.5,"price":1.2}},{"ad":"maps","advertiser":"cy","amount":1.5,"quality":0.8}]}
{"id":"a4","day":"2027-01-06","bids":[{"ad":"boots","advertiser":"ann","amount":5,"quality":2,"placement":{"slot":1,"minimum_price":0.5,"price":2}},{"ad":"pills","advertiser":"scam","amount":4,"quality":1},{"ad":"tea","advertiser":"bob","amount":3,"quality":1}]}
