// Short ways for tests to make jobs.
import ./jobs { Amount, Job, JobId, Resources }

pub fn space(cpu: Amount, memory: Amount) -> Resources { Resources { cpu, memory } }

pub fn job(
  id: JobId,
  cpu: Amount,
  priority: Int,
  shutdown: Duration = 0s,
  memory: Amount = 1,
) -> Job {
  Job { id, needs: space(cpu, memory), priority, shutdown }
}
