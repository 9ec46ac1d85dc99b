// What a runner says about a job, and the only way in which that becomes results.
import json { Json }
import ./grading { current_verdict, Result, Results, Verdict }
import ./suite { Test }

// `runner_error` means that the runner couldn't judge the test, through no fault of the student's.
pub type Reported = passed | failed | runner_error

pub data TestReport is Json { verdict: Reported, output: Text = "" }

// By the test's name. A test that's left out counts as a `runner_error`.
pub type Reports = Map<Text, TestReport>

// Saves what was reported for one test, and returns whether that gave it a result. A version of a
// test is judged once, so a mark can only change with the suite.
pub fn record(edit results: Results, of: Test, reports: Reports) -> Bool {
  claim result
    == (current_verdict(old results, of) is none
      and reports.get(of.name)?.verdict is some(:passed | :failed))
  claim if not result { identical(results, old results) }
  claim if result {
    (current_verdict(results, of) == :failed) == (reports.get(of.name)?.verdict == :failed)
      and current_verdict(results, of) is not none
  }

  claim every name: Text {
    name == of.name or results.get(name) == (old results).get(name)
  }

  if current_verdict(results, of) is not none { return false }
  verdict: Verdict = match reports.get(of.name)?.verdict {
    some(:passed) => :passed
    some(:failed) => :failed
    some(:runner_error) | none => return false
  }

  results[of.name] = Result { version: of.version, verdict }
  true
}
