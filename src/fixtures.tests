// The sample menu, which most of the tests use, and some short ones.
import ./menu { Menu }
import ./menu_file

pub const wedding_json: [u8] = embed "../menus/wedding.json"

pub const tea_json = """
  \{"courses": [\{"name": "tea", "serve_at": "16:00", "dishes": [
    \{"name": "pot", "holds": "1m", "tasks": [\{"name": "brew", "station": "urn", "takes": "20s"}]},
    \{"name": "toast", "holds": "5s", "tasks": [\{"name": "brown", "station": "grill", "takes": "10s"}]}
  ]}]}
  """

pub const toast_json = """
  \{"courses": [\{"name": "tea", "serve_at": "16:00", "dishes": [
    \{"name": "toast", "holds": "3s", "tasks": [\{"name": "brown", "station": "grill", "takes": "2s"}]}
  ]}]}
  """

pub const fish_and_chips_json = """
  \{"courses": [\{"name": "main", "serve_at": "19:00", "dishes": [
    \{"name": "fish", "holds": "3m", "tasks": [\{"name": "bake", "station": "oven", "takes": "15m"}]},
    \{"name": "chips", "holds": "3m", "tasks": [\{"name": "fry", "station": "fryer", "takes": "15m"}]}
  ]}]}
  """

pub fn wedding() -> Menu {
  menu_file.parse(wedding_json) catch e { panic("{e.message}") }
}

pub fn task(name: Str) -> Size {
  wedding().find_task(name) else panic("no task is named {name}")
}
