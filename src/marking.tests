import ./proof_text { answer_text }
import ./read_points { read_figure }
import ./sample_work { marking_of, rhombus_task }
import ./samples { Sketch, assorted, figure_of, shapes_of }
import ./sheets { Exercise, read_sheet }
import ./statements { is_a }

fn grade_of(lines: Str) -> Grade { marking_of(lines).grade }

const square = "0,0 2,1 1,3 -1,2"
const equal_sides = "AB^2 = BC^2 = CD^2 = DA^2"

test "each grade" {
  expect grade_of("{rhombus_task}; {equal_sides}; so rhombus") == :full
  expect grade_of("{rhombus_task}; {equal_sides}; slope BC = 0; so rhombus") == :with_slips
  expect grade_of("{rhombus_task}; {equal_sides}; obviously; so rhombus") == :with_slips
  expect grade_of("{rhombus_task}; {equal_sides}") == :unconcluded
  expect grade_of("{rhombus_task}; AC perpendicular BD; so rhombus") == :unproved
  expect grade_of("{rhombus_task}; so rhombus") == :bare_conclusion
  expect grade_of("{rhombus_task}; AB^2 = 25") == :started
  expect grade_of("{rhombus_task}; AB^2 = 5; so square") == :nothing
  expect grade_of(rhombus_task) == :nothing
}

test "at every grade, true arithmetic changes no mark, and a slip in it is one wrong line" {
  steps = each("", "AB^2 = 25", "AB^2 = 5", "AB = BC = CD = DA")
  conclusion = each("", "so rhombus", "so square")
  work = "{rhombus_task}; {steps}; {conclusion}"
  for line in ["25 = 25 = 25 = 25", "4^2 + 3^2 = (√25)^2", "2 * -1/2 = -1", "20 != 80", "5 < 9"] {
    expect grade_of("{work}; {line}") == grade_of(work)
    expect grade_of("{rhombus_task}; {line}; {steps}; {conclusion}") == grade_of(work)
  }

  expect grade_of("{work}; 25 = 25 = 26") == grade_of("{work}; AB^2 = 26")
}

test "a false step isn't a reason, even if what it implies is true" {
  marking = marking_of("{rhombus_task}; {equal_sides} = 5; so rhombus")
  expect marking.verdicts is [:untrue(_), :unsupported(_)]
  expect marking.grade == :bare_conclusion
}

test "a conclusion isn't a reason for another" {
  marking = marking_of("{rhombus_task}; so parallelogram; AB^2 = BC^2; so rhombus")
  expect marking.verdicts
    == [:unsupported(is_a(:parallelogram)), :right, :unsupported(is_a(:rhombus))]
  expect marking.grade == :unproved
}

test "an isosceles triangle's base angles needn't be shown to be acute" {
  expect grade_of("0,0 4,0 2,5; show acute; AC^2 = BC^2; AC^2 + BC^2 > AB^2; so acute") == :full
  expect grade_of("0,0 4,0 2,5; show acute; AC^2 = BC^2; AB^2 + BC^2 > AC^2; so acute") == :unproved
}

test "a step counts when its bracket touches the word before it" {
  steps = "midpoint(AC) is (2, 4); midpoint(BD) is (2, 4); slope(AC) is 2; slope(BD) is -1/2"
  expect grade_of("{rhombus_task}; {steps}; so rhombus") == :full
}

test "everyday wording costs no marks" {
  line = each(
    "The slope of AB is 3/4",
    "AB doesn’t cross CD",
    "so neither a kite nor a square",
    "ABCD is not a kite or a square",
  )
  expect grade_of("{rhombus_task}; {equal_sides}; AC^2 != BD^2; {line}; so rhombus") == :full
}

test "a numbered task is still the task" {
  expect grade_of("{square}; 1. Show that ABCD is a rhombus.; {equal_sides}; so rhombus") == :full
}

test "Pythagoras' theorem may be checked with a side that's been shown to be as long" {
  expect grade_of("{square}; {equal_sides}; AB^2 + BC^2 = BD^2; so square") == :full
  expect grade_of("0,0 2,1 -1,2; AB^2 = AC^2; AB^2 + AB^2 = BC^2; so right isosceles") == :full
}

test "an angle between a side and a diagonal is acute if it's opposite a side that's no longer" {
  (points, step) = each(("0,0 3,0 4,2 -1,2", "AB < AC"), ("0,0 20,0 16,12 -9,12", "AB = AC"))
  expect grade_of("{points}; show trapezoid; AB || CD; AC ⊥ DA; {step}; so trapezoid") == :full
}

test "a theorem about lengths and right angles holds of any corners, even of a crossed outline" {
  work = each(
    "0,0 4,0 0,3 4,3; AB^2 + AC^2 = BC^2; AB^2 + BD^2 = DA^2; so not a quadrilateral",
    "0,0 5,0 4,2 1,2; AC ⊥ BC; BD ⊥ DA; BC = DA; AB != CD; so isosceles trapezoid",
    "0,0 2,4 -2,4 0,2; show not a parallelogram; AB = AC; BD = CD; so not a parallelogram",
  )
  expect grade_of(work) == :full
}

test "the conclusion may come first" {
  expect grade_of("{rhombus_task}; ABCD is a rhombus; {equal_sides}") == :full
}

test "listing every shape isn't a conclusion" {
  expect grade_of("{rhombus_task}; {equal_sides}; so rhombus; so square") == :unconcluded
}

test "a conclusion that's true but beside the point isn't an answer" {
  beside = each("parallelogram", "not a square", "not a kite", "A, B and C are not collinear")
  expect grade_of("{rhombus_task}; {equal_sides}; AC^2 != BD^2; so {beside}") == :unconcluded
}

test "a more special conclusion answers the question, but has to be proved too" {
  expect grade_of("{square}; show rhombus; {equal_sides}; AC^2 = BD^2; so square") == :full
  expect grade_of("{square}; show rhombus; {equal_sides}; so square") == :with_slips
}

test "a conclusion answers the task if it implies it" {
  work = each(
    "0,0 0,2 0,4; show A, B and C are collinear; slope AB = slope BC; so ABC is not a triangle",
    "0,0 7,0 4,2 1,2; show not a kite; AB || CD; slope BC != slope DA; so ABCD is a trapezoid",
  )
  expect grade_of(work) == :full
}

test "with no task, only the most specific name will do" {
  expect grade_of("{square}; {equal_sides}; so rhombus") == :started
  expect grade_of("{square}; {equal_sides}; so square") == :unproved
  expect grade_of("{square}; {equal_sides}; AB perpendicular BC; so rhombus; so rectangle") == :full
  expect grade_of("0,0 5,1 4,4 1,2; so quadrilateral") == :nothing
}

test "saying what a figure isn't doesn't count as saying what it is" {
  work = "0,0 6,0 3,1; show isosceles; AC^2 = BC^2; AC^2 + BC^2 < AB^2"
  expect grade_of("{work}; ABC is not an acute, isosceles triangle") == :unconcluded
  expect grade_of("{work}; ABC is not acute, but isosceles") == :full
}

test "a task may ask what the figure isn't" {
  task = "0,0 4,3 4,8 0,5; show rhombus but not square"
  expect grade_of("{task}; {equal_sides}; so rhombus, not square") == :unproved
  expect grade_of("{task}; {equal_sides}; AC^2 != BD^2; so rhombus, not square") == :full
}

test "a right angle can be ruled out by denying the value that it would take" {
  steps = each(
    "slope AB = 0; slope BC is not undefined",
    "slope BC = 2; slope AB != -1/2",
    "AB^2 + BC^2 = 21; AC^2 != 21",
    "AB^2 = 16; BC^2 = 5; AC^2 != 21",
  )
  expect grade_of("0,0 4,0 5,2 1,2; show not a rectangle; {steps}; so not a rectangle") == :full
}

test "the usual reasons prove nothing about a crossed outline" {
  crossed = "0,0 4,0 0,3 4,3"
  marking = marking_of("{crossed}; AB || CD; AB^2 = CD^2; BC^2 = DA^2; so parallelogram")
  expect marking.verdicts == [:right, :right, :right, :untrue(is_a(:parallelogram))]
  expect marking.grade == :started
  expect grade_of("{crossed}; so not a quadrilateral") == :bare_conclusion
  expect grade_of("{crossed}; BC crosses AD; so not a quadrilateral") == :full
}

test "nor about points in a row" {
  row = "0,0 0,2 0,4"
  expect grade_of("{row}; AB^2 = BC^2; so isosceles") == :started
  expect grade_of("{row}; so A, B and C are collinear") == :bare_conclusion
  expect grade_of("{row}; slope AB = slope AC = undefined; so A, B and C are collinear") == :full
}

test "midpoints or slopes can show that an outline is crossed" {
  step = each("midpoint BC = midpoint AD = (2, 3/2)", "slope AC = slope BD = undefined")
  expect grade_of("0,0 4,0 0,3 4,3; {step}; so not a quadrilateral") == :full
}

test "the model proof earns full marks" (sketch: Sketch) {
  figure = figure_of(sketch.points()) else return
  expect mark(read_sheet("{figure}\n{answer_text(Exercise(figure, none))}")).grade == :full
}

// All that a teacher could try to ask about a figure with these letters, whether or not it's so.
fn tasks_about(figure: Figure) -> List<Text> {
  var tasks = List<Text>()
  for shape in shapes_of(figure.family()) {
    tasks += [shape.with_article(), "not {shape.with_article()}"]
  }

  letters = figure.letters.char_list()
  for one in letters {
    for middle in letters.filter(letter => letter != one) {
      for other in letters.filter(letter => letter != middle and letter > one) {
        tasks += ["{one}{middle}{other} are collinear", "{one}{middle}{other} are not collinear"]
      }
    }
  }

  tasks
}

test "the printed model proof earns full marks for every task that can be set" {
  set_time_limit(120s)
  figure = read_figure(each(assorted))
  var set_count = 0
  for task in tasks_about(figure) {
    blank = "{figure}\nshow {task}\n"
    exercise = read_sheet(blank).exercise catch _ { continue }
    expect mark(read_sheet(blank + answer_text(exercise))).grade == :full
    set_count += 1
  }

  // Each shape is either so or not, and only the outline itself may be given.
  expect set_count >= shapes_of(figure.family()).size - 1
}
