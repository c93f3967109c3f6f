// A program that uses the package. Waiting jobs gain urgency, each at its own rate.
import drifting { DriftingArray, Entry }

const jobs: List<Text> = ["backup", "report", "email", "invoice"]

fn print_most_urgent(urgency: DriftingArray, minute: i128) {
  job = urgency.leader(:max) else return
  Console.print("minute {minute}: {jobs[job.position]} at {job.value}, of {urgency.total()} in all")
}

fn main() {
  var urgency = DriftingArray.new([
    Entry { value: 50, rate: 1 },
    Entry { value: 30, rate: 3 },
    Entry { value: 0, rate: 4 },
    Entry { value: 45, rate: 0 },
  ])

  // Skip straight from each change of leader to the next, with no need to try the minutes between.
  var minute: i128 = 0
  print_most_urgent(urgency, minute)
  while urgency.next_change(:max) is some(wait) {
    urgency.advance(wait)
    minute += wait
    print_most_urgent(urgency, minute)
  }

  // The email is sent, so it starts again. Then only the first two jobs wait for an hour.
  urgency.set(2, Entry { value: 0, rate: 4 })
  urgency.advance_in(0, 2, 60)
  if urgency.leader_in(:min, 0, 2) is some(job) {
    Console.print("the less urgent of the first two is {jobs[job.position]} at {job.value}")
  }

  urgency.advance(Int.max_value()) catch overflow { Console.print("refused: {overflow}") }
}
