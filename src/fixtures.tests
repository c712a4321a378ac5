// The sample menu, which most of the tests use.
import ./menu { Menu }
import ./menu_file

pub const wedding_json: [u8] = embed "../menus/wedding.json"

pub fn wedding() -> Menu {
  menu_file.parse(wedding_json) catch e { panic("{e.message}") }
}

pub fn task(name: Str) -> Size {
  wedding().find_task(name) else panic("no task is named {name}")
}
