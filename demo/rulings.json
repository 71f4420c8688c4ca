{
  "fraudulent_bidders": ["scam"],
  "invalid_bids": [],
  "invalid_views": [{"auction": "a2", "ad": "boots"}]
}
