{"courses": [
  {"name": "breakfast", "serve_at": "08:00",
   "dishes": [
     {"name": "egg", "holds": "1m", "tasks": [
       {"name": "fry", "station": "stove", "takes": "8s"}]},
     {"name": "toast", "holds": "1m", "tasks": [
       {"name": "brown", "station": "grill", "takes": "4s"},
       {"name": "butter", "station": "pass", "takes": "4s", "after": ["brown"]}]}]}
]}
