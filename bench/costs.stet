// Checks the limits in test/costs/ for the topic that's named. Without one, it lists the topics.
// test/costs.sh builds and runs it. It's here since Stet takes a program in test/ for a script.

import ../test/costs/churn
import ../test/costs/few_changes
import ../test/costs/last_block
import ../test/costs/planning
import ../test/costs/small_lanes

type Topic = churn | few_changes | last_block | planning | small_lanes

fn main() {
  [name] = Env.args() else {
    for topic in Topic.all { Console.print(topic.name) }
    return
  }

  match Topic.from_name("{name}") else panic("there's no such topic") {
    :churn => churn.check_limits()
    :few_changes => few_changes.check_limits()
    :last_block => last_block.check_limits()
    :planning => planning.check_limits()
    :small_lanes => small_lanes.check_limits()
  }
}
