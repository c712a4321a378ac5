// The sample menu, which most of the tests use, and a short one.
import ./menu { Menu }
import ./menu_file

pub const wedding_json: [u8] = embed "../menus/wedding.json"

pub const tea_json = """
  \{"courses": [\{"name": "tea", "serve_at": "16:00", "dishes": [
    \{"name": "pot", "holds": "1m", "tasks": [\{"name": "brew", "station": "urn", "takes": "20s"}]},
    \{"name": "toast", "holds": "5s", "tasks": [\{"name": "brown", "station": "grill", "takes": "10s"}]}
  ]}]}
  """

pub fn wedding() -> Menu {
  menu_file.parse(wedding_json) catch e { panic("{e.message}") }
}

pub fn task(name: Str) -> Size {
  wedding().find_task(name) else panic("no task is named {name}")
}
