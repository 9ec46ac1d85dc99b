// What a runner says about a job, and the only way in which that becomes results.
part reports_rules

import json { Json }
import ./access { HeldJob }
import ./grading { current_verdict, Result, Results, Verdict }
import ./privacy
import ./queue { Job }
import ./state { State, SubmissionId }
import ./suite { Test }

// A student's program decides how long its output is, so a long one is cut and not refused.
const max_output_bytes = 4_096

// `runner_error` means that the runner couldn't judge the test, through no fault of the student's.
pub type Reported = passed | failed | runner_error

pub data TestReport is Json { verdict: Reported, output: Text = "" }

// By the test's name. A test that's left out counts as a `runner_error`.
pub type Reports = Map<Text, TestReport>

// Returns the first of the job's tests that's left without a result.
pub fn save_verdicts(edit state: State, held: HeldJob, reported: Reports) -> Test? {
  claim has_just_the_verdicts(state, old state, held, reported)
  claim changes_only_results(state, old state, held.task_id.submission)
  claim if (old state).has_unique_test_names() and held.task_id.is_hidden {
    keeps_visible_results(state, old state, held.task_id.submission)
  }

  id = held.task_id.submission
  tests = held.current_tests(state)
  var submission = state.submission(id)
  for done, each in tests {
    invariant every name: Text {
      (found, output) = (submission.results.get(name), state.outputs.row((id, name)))
      (found == result_of(old state, id, name) and output == (old state).outputs.row((id, name)))
        or (tests.any(other => other.name == name)
          and is_reported(found, result_of(old state, id, name), output, held.job, reported, name))
    }

    invariant every key: (SubmissionId, Text) {
      key.0 == id or state.outputs.row(key) == (old state).outputs.row(key)
    }

    invariant every i in 0..done {
      if reported.get(tests[i].name)?.verdict is some(:passed | :failed) {
        submission.results.get(tests[i].name)?.version == tests[i].version
      }
    }

    if record(edit submission.results, each, reported) {
      state.outputs.put((id, each.name), output_of(reported[each.name]))
    }
  }

  state.submissions.put(id, submission)
  tests.first_where(each => current_verdict(submission.results, each) is none)
}

pub fn output_of(report: TestReport) -> Text { report.output.first_bytes(max_output_bytes) }

// Saves what was reported for one test, and returns whether that gave it a result. A version of a
// test is judged once, so a mark can only change with the suite.
fn record(edit results: Results, of: Test, reports: Reports) -> Bool {
  claim result
    == (current_verdict(old results, of) is none
      and reports.get(of.name)?.verdict is some(:passed | :failed))
  claim if not result { identical(results, old results) }
  claim if result {
    (current_verdict(results, of) == :failed) == (reports.get(of.name)?.verdict == :failed)
      and current_verdict(results, of) is not none
  }

  claim every name: Text {
    name == of.name or results.get(name) == (old results).get(name)
  }

  if current_verdict(results, of) is not none { return false }
  verdict: Verdict = match reports.get(of.name)?.verdict {
    some(:passed) => :passed
    some(:failed) => :failed
    some(:runner_error) | none => return false
  }

  results[of.name] = Result { version: of.version, verdict }
  true
}
