// The sample menu, which most tests use, some short ones, and the parts to write others from.
import json { Json }
import ./menu { Menu }
import ./menu_file
import ./times { Time }

// A menu as the chef writes it. These types aren't the reader's, so its field names are tested.
data WrittenMenu is Json { courses: List<WrittenCourse> }

pub data WrittenCourse is Json {
  name: Text,
  serve_at: Text,
  prep: List<WrittenTask> = [],
  dishes: List<WrittenDish>,
}

pub data WrittenDish is Json { name: Text, holds: Text, tasks: List<WrittenTask> }
pub data WrittenTask is Json { name: Text, station: Text, takes: Text, after: List<Text> = [] }

pub fn one_task_dish(
  name: Str,
  holds: Str,
  task_name: Str,
  station: Str,
  takes: Str,
) -> WrittenDish {
  WrittenDish { name, holds, tasks: [WrittenTask { name: task_name, station, takes }] }
}

pub fn menu_json(courses: [WrittenCourse]) -> Text { json.encode(WrittenMenu { courses }) }

pub fn one_course_json(name: Str, serve_at: Str, dishes: [WrittenDish]) -> Text {
  menu_json([WrittenCourse { name, serve_at, dishes }])
}

pub fn read_menu(source: [u8]) -> Menu {
  menu_file.parse(source) catch e { panic("{e.message}") }
}

pub const wedding_json: [u8] = embed "../menus/wedding.json"

pub const tea_json = one_course_json("tea", "16:00", [
  one_task_dish("pot", holds: "1m", "brew", "urn", takes: "20s"),
  one_task_dish("toast", holds: "5s", "brown", "grill", takes: "10s"),
])

pub const toast_json = one_course_json("tea", "16:00", [
  one_task_dish("toast", holds: "3s", "brown", "grill", takes: "2s"),
])

pub const fish_and_chips_json = one_course_json("main", "19:00", [
  one_task_dish("fish", holds: "3m", "bake", "oven", takes: "15m"),
  one_task_dish("chips", holds: "3m", "fry", "fryer", takes: "15m"),
])

pub fn wedding() -> Menu { read_menu(wedding_json) }

// The wedding, with its beef made another way.
pub fn wedding_with_beef(take beef: WrittenDish) -> Menu {
  var written = json.decode<WrittenMenu>(wedding_json) catch e { panic("{e}") }
  written.courses[1].dishes[0] = beef
  read_menu(menu_json(written.courses))
}

pub fn at(text: Str) -> Time { times.parse_time(text) else panic("{text} isn't a time") }

pub fn task(name: Str) -> Size {
  wedding().find_task(name) else panic("no task is named {name}")
}
