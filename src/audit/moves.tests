// How far a move has got, by what the scheduler has said and heard.
import ../holds { Route }
import ../jobs { Job }
import ../model { Model }
import ../protocol { Report }

pub data Move {
  route: Route,
  order_number: Size,       // That of its reservation.
  was_ready: Bool? = none,  // What the new machine's answer showed, once that has been heard.
  has_begun: Bool = false,
  has_stayed: Bool = false,  // Whether the scheduler has heard that the job started.
  // Whether a more important job was waiting on the new machine, or has been sent there since.
  is_outranked: Bool = false,
}

// Takes in a machine's new report. The scheduler had heard those up to version `heard`.
pub fn Move.hear(edit self, job: Job, now: Duration, host: Int, report: Report, heard: Size) {
  reported = Model.reported(report.room)
  if host == @route.to and @was_ready is none and @order_number < report.orders_done {
    @was_ready = reported.is_ready_for(job, now)
  }

  @has_stayed = @has_stayed
    or reported.residents.any(other => other.job == job and not other.is_held)
    or reported.exits.any(exit => exit.0 == job)
    or report.departures.any(
      gone => gone.job == job.id and gone.version > heard and gone.outcome is :finished | :evicted
    )
}
