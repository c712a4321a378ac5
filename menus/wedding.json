{"courses": [
  {"name": "starter", "serve_at": "19:00",
   "prep": [{"name": "stock", "station": "stove", "takes": "30m"}],
   "dishes": [
     {"name": "soup", "holds": "20m", "tasks": [
       {"name": "simmer", "station": "stove", "takes": "15m", "after": ["stock"]}]},
     {"name": "scallops", "holds": "4m", "tasks": [
       {"name": "shuck", "station": "larder", "takes": "10m"},
       {"name": "sear", "station": "grill", "takes": "5m", "after": ["shuck"]}]}]},
  {"name": "main", "serve_at": "19:40",
   "dishes": [
     {"name": "beef", "holds": "10m", "tasks": [
       {"name": "roast", "station": "oven", "takes": "25m"},
       {"name": "jus", "station": "stove", "takes": "10m", "after": ["stock"]},
       {"name": "carve", "station": "pass", "takes": "5m", "after": ["roast", "jus"]}]},
     {"name": "greens", "holds": "5m", "tasks": [
       {"name": "blanch", "station": "stove", "takes": "3m"}]}]}
]}
