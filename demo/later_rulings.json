{
  "invalid_views": [{"auction": "a3", "ad": "tea"}]
}
