type Step = push(Int) | pop

test "a queue pops what a sorted list would, before and after it becomes a heap" (
  steps: List<Step>,
) {
  var queue = Queue.new()
  var model = List.filled_by(each(0, max_few - 1, max_few + 1), at => at * 7 % 11)
  for item in model { queue.push(item) }
  for step in steps + List.filled(model.size + steps.size + 1, Step.pop) {
    match step {
      :push(item) => {
        queue.push(item)
        model.push(item)
      }
      :pop => {
        model.sort_with((a, b) => a > b)
        expect queue.pop_least() == model.pop()
      }
    }
  }
}
