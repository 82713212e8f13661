// Holds a script's case to limits on its processor time and its memory.

import tasks

// Prints why the work was stopped, if it was.
pub fn is_cheap(case: Str, memory: Int, work: concurrent fn(), time: Duration = 10s) -> Bool {
  tasks.isolated(limits: tasks.Limits { cpu: :total(time), memory }, work) catch report {
    Console.print("{case}: {report}")
    return false
  }

  true
}
