import ./fixtures { wedding_json }

// The message for the wedding's menu, with one part of it changed.
fn refusal(from: Str, to: Str) -> Text {
  _ = parse(wedding_json.replace(from, to)) catch e { return e.message }
  "accepted"
}

test "a menu is read with its times, dishes and prerequisites" {
  read = parse(wedding_json)
  expect read.courses[1] == Course { name: "main", serve_at: 19h + 40m }
  expect read.dishes[2] == Dish { name: "beef", course: 1, holds: 10m, first: 4, end: 7 }
  expect read.tasks[0].name == "stock" and read.tasks[0].dish is none
  expect read.tasks[5]
    == Task { name: "jus", station: "stove", takes: 10m, course: 1, dish: 2, needs: [0] }
}

test "a dish's tasks can be written in any order" {
  read = parse(wedding_json.replace(`"takes": "25m"`, `"takes": "25m", "after": ["jus"]`))
  expect read.tasks[4..7].map(task => task.name) == ["jus", "roast", "carve"]
  expect read.tasks[6].needs == [5, 4]
}

test "prerequisites that can't be met are refused" {
  expect refusal(`["shuck"]`, `["sear"]`) == "these tasks wait for each other: sear"
  expect refusal(`"25m"`, `"25m", "after": ["carve"]`)
    == "these tasks wait for each other: roast, carve"

  needed = each("nothing", "simmer", "roast")
  expect refusal(`["shuck"]`, "[\"{needed}\"]")
    == "sear comes after {needed}, which isn't in its dish or in the prep so far"
}

test "names are single words, and aren't used twice" {
  expect refusal("blanch", "crème-brûlée") == "accepted"
  expect refusal("blanch", each("", "a b", "a#1", `a\nb`)).contains("must be one word")
  expect refusal("blanch", "sear") == "two tasks are named sear"
  expect refusal("greens", "soup") == "two dishes are named soup"
  expect refusal("main", "starter") == "two courses are named starter"
}

test "times and lengths are checked" {
  expect refusal("19:40", "soon") == "main: serve_at must be a time such as 19:30"
  expect refusal("19:40", each("19:00", "00:30")).starts_with("main must be served after starter")
  expect refusal(`"3m"`, `"0s"`).starts_with("blanch: takes must be a length")
  expect refusal(`"4m"`, `"-4m"`).starts_with("scallops: holds must be a length")
}

test "nothing may be empty or misspelled" {
  expect refusal(`"after"`, `"afetr"`).contains("afetr")
  expect refusal(`{"name": "blanch", "station": "stove", "takes": "3m"}`, "")
    == "greens has no tasks"
  expect parse(`{"courses": []}`) fails BadMenu { message: "there are no courses" }
  expect parse(`{"courses": [{"name": "tea", "serve_at": "16:00", "dishes": []}]}`) fails BadMenu {
    message: "tea has no dishes",
  }
}
