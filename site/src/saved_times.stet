// Saves the best time and the records as they're shown, since a tab can be closed with no warning.
import ./best_time
import ./challenge { Challenge }
import ./records { Records }
import ./report { Report }

var records = Records.new()

// These are read as the list opens, since another tab may have saved some.
pub var listed = Map<Challenge, Int?>()

// The latest attempt to end was a new record.
pub var has_set_record = false

// What the last report said, so that each best time and each ending is only handled once.
var last_best: Size? = none
var was_over = false

pub fn list_records() {
  for challenge in Challenge.all { @listed[challenge] = @records.of(challenge) }
}

pub fn note(report: Report) {
  if report.best_seconds != @last_best { best_time.keep(report.best_seconds) }
  if report.progress is some(progress) and report.is_over() and not @was_over {
    @has_set_record = @records.note(progress.challenge, progress.meter)
  }

  (@last_best, @was_over) = (report.best_seconds, report.is_over())
}
