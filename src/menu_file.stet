// Reads a menu from its JSON, and refuses one that no kitchen could follow.
import graph
import json { Json }
import ./menu { Course, Dish, Menu, Task }
import ./times

pub data BadMenu { message: Text }

data WrittenMenu is Json { courses: List<WrittenCourse> }

data WrittenCourse is Json {
  name: Name,
  serve_at: Text,
  prep: List<WrittenTask> = [],
  dishes: List<WrittenDish>,
}

data WrittenDish is Json { name: Name, holds: Text, tasks: List<WrittenTask> }
data WrittenTask is Json { name: Name, station: Name, takes: Text, after: List<Name> = [] }

// Names are words in the calls and the replies, where # sets off a batch's number.
type Name = Text where is_word(it), "must be one word, with no #"

fn is_word(text: Str) -> Bool {
  not text.is_empty()
    and text.char_list().all(c => c != '#' and not c.is_space() and not c.is_unsafe_to_print())
}

// The part of the menu that has been read so far.
type Draft {
  courses: List<Course> = [],
  dishes: List<Dish> = [],
  tasks: List<Task> = [],
  dish_ids: Map<Text, Size> = Map(),
  task_ids: Map<Text, Size> = Map(),
}

pub fn parse(source: [u8]) -> Menu {
  written = json.decode_strict<WrittenMenu>(source) catch e { fail BadMenu { message: "{e}" } }
  if written.courses.is_empty() { fail BadMenu { message: "there are no courses" } }

  var draft = Draft {}
  for course in written.courses { draft.add_course(course) }
  refuse_repeats("courses", draft.courses.map(course => course.name))
  refuse_repeats("dishes", draft.dishes.map(dish => dish.name))
  refuse_repeats("tasks", draft.tasks.map(task => task.name))
  Menu {
    courses: draft.courses,
    dishes: draft.dishes,
    tasks: draft.tasks,
    dish_ids: draft.dish_ids,
    task_ids: draft.task_ids,
  }
}

fn Draft.add_course(edit self, written: WrittenCourse) {
  name = written.name
  serve_at = times.parse_time(written.serve_at)
    else fail BadMenu { message: "{name}: serve_at must be a time such as 19:30" }
  if @courses.last() is some(before) and serve_at <= before.serve_at {
    fail BadMenu { message: "{name} must be served after {before.name} (past midnight is 24:30)" }
  }

  if written.dishes.is_empty() { fail BadMenu { message: "{name} has no dishes" } }

  course = @courses.size
  @courses.push(Course { name, serve_at })
  @add_tasks(written.prep, course, none)
  for dish in written.dishes { @add_dish(dish, course) }
}

fn Draft.add_dish(edit self, written: WrittenDish, course: Size) {
  name = written.name
  if written.tasks.is_empty() { fail BadMenu { message: "{name} has no tasks" } }

  holds = read_length(name, "holds", written.holds)
  first = @tasks.size
  @add_tasks(written.tasks, course, @dishes.size)
  @dish_ids[name] = @dishes.size
  @dishes.push(Dish { name, course, holds, first, end: @tasks.size })
}

// Adds the tasks of one dish, or one course's prep.
fn Draft.add_tasks(edit self, group: [WrittenTask], course: Size, dish: Size?) {
  for position in cooking_order(group) {
    WrittenTask { name, station, takes, after } = group[position]
    var needs = List<Size>()
    for needed in after {
      id = @find_prerequisite(needed, dish) else fail BadMenu {
        message: "{name} comes after {needed}, which isn't in its dish or in the prep so far",
      }

      needs.push(id)
    }

    @task_ids[name] = @tasks.size
    @tasks.push(Task {
      name,
      station,
      takes: read_length(name, "takes", takes),
      course,
      dish,
      needs,
    })
  }
}

fn Draft.find_prerequisite(self, name: Str, dish: Size?) -> Size? {
  id = try @task_ids.get(name)
  if @tasks[id].dish is none or @tasks[id].dish == dish { id } else { none }
}

// Returns the positions of the tasks, each after those that it needs.
fn cooking_order(group: [WrittenTask]) -> List<Int> {
  var positions = Map<Text, Int>()
  for position, task in group { positions[task.name] = position }

  needs = graph.Graph.of_lists(group.map(task => task.after.filter_map(n => positions.get(n))))
  order = needs.reverse_toposort() catch cycle {
    names = cycle.nodes.map(position => group[position].name).join(", ")
    fail BadMenu { message: "these tasks wait for each other: {names}" }
  }

  order.map(position => Int(position))
}

fn read_length(owner: Str, field: Str, text: Str) -> times.Length {
  times.parse_length(text) else fail BadMenu {
    message: "{owner}: {field} must be a length in whole seconds, such as 90s or 1h15m",
  }
}

fn refuse_repeats(kind: Str, names: [Text]) {
  var seen = Set<Text>()
  for name in names {
    if not seen.add(name) { fail BadMenu { message: "two {kind} are named {name}" } }
  }
}
