// The chef's menu, once it has been checked. Courses, dishes and tasks refer to each other by their
// positions in the Menu's lists.
import ./times { Length, Time }

pub data Course { name: Text, serve_at: Time }

pub data Dish {
  name: Text,
  course: Size,
  holds: Length,  // How long it can wait once all its tasks are done.
  // Its tasks are those in first..end.
  first: Size,
  end: Size,
}

pub data Task {
  name: Text,
  station: Text,
  takes: Length,
  course: Size,
  dish: Size?,  // This is none for prep, which dishes can share and which never spoils.
  needs: List<Size>,
}

// The dishes and the tasks are in the order of their courses.
pub data Menu {
  courses: List<Course>,
  dishes: List<Dish>,
  tasks: List<Task>,
  dish_ids: Map<Text, Size>,
  task_ids: Map<Text, Size>,
} where owns_its_tasks(dishes, tasks, courses.size) and are_in_order(tasks, dishes, courses.size)

fn owns_its_tasks(dishes: [Dish], tasks: [Task], course_count: Size) -> Bool {
  every id, dish in dishes {
    dish.course < course_count
      and dish.first < dish.end <= tasks.size
      and every task in dish.first..dish.end {
        tasks[task].dish == id and tasks[task].course == dish.course
      }
  }
}

// Each task comes after those that it needs. It needs no part of another dish, so a remake never
// takes away what another dish is counting on.
fn are_in_order(tasks: [Task], dishes: [Dish], course_count: Size) -> Bool {
  every id, task in tasks {
    task.course < course_count
      and (if task.dish is some(dish) {
        dish < dishes.size and dishes[dish].first <= id < dishes[dish].end
      } else {
        true
      })
      and task.needs.all(need => {
        need < id and (tasks[need].dish is none or tasks[need].dish == task.dish)
      })
  }
}

pub fn Menu.find_course(self, name: Str) -> Size? {
  @courses.find_where(course => course.name == name)
}

pub fn Menu.find_dish(self, name: Str) -> Size? { @dish_ids.get(name) }
pub fn Menu.find_task(self, name: Str) -> Size? { @task_ids.get(name) }
